.timeline { --size: 0.95rem; }
.dense .track { --size: clamp(0.35rem, 1vw, 0.65rem); }

.track {
  position: relative;
  height: 2.6rem;
  margin-inline: 0.5rem;
  background: linear-gradient(var(--border), var(--border)) center / 100% 2px no-repeat;
}

.mark {
  width: var(--size);
  height: var(--size);
  border: 2px solid var(--color);
  border-radius: 50%;
  background: var(--color);
  transition: background-color 0.25s, border-color 0.25s;
}

.track .mark { position: absolute; top: 50%; translate: -50% -50%; }
.track .mark-fee { top: 5%; }
.mark-unavoidable { --color: var(--foreground); border-radius: 2px; }
.mark-paid { --color: var(--input); }
.mark-avoided { --color: var(--success-mark); background: var(--card); }
.mark-reduced { --color: var(--success-mark); background: linear-gradient(var(--card) 50%, var(--color) 0); }
.mark-fee { --color: var(--destructive); border-radius: 2px; rotate: 45deg; scale: 0.8; }

figcaption {
  display: flex;
  gap: 1rem;
  justify-content: space-between;
  color: var(--muted-foreground);
  font-size: 0.8rem;
  white-space: nowrap;
}

.legend { --size: 0.65rem; display: flex; flex-wrap: wrap; gap: 0 0.9rem; justify-content: center; }
.legend span { display: flex; gap: 0.3rem; align-items: center; }
.outcome { display: grid; gap: 0.6rem; padding: 1rem; border-radius: 0.6rem; background: var(--paper); }
.outcome p { font-weight: 600; }
