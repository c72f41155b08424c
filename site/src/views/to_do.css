.to-do { display: grid; grid-template-columns: minmax(0, 1fr); gap: 1rem; }
header { display: flex; flex-wrap: wrap; gap: 0.75rem; align-items: start; justify-content: space-between; }
ol { margin: 0; padding: 0; list-style: none; }

.errand {
  display: grid;
  grid-template-columns: auto minmax(0, 1fr) auto auto;
  gap: 0.5rem 1.25rem;
  align-items: center;
  margin: 0;
  padding-block: 0.9rem;
  border-top: 1px solid var(--border);
  break-inside: avoid;
}

.what { overflow-wrap: anywhere; }
.what h3 { font-size: 1.1rem; text-wrap: wrap; }
.what small, .ticked h3 { color: var(--muted-foreground); }
.ticked h3 { text-decoration: line-through; }
.amount { font-weight: 600; }

.missed {
  display: flex;
  flex-wrap: wrap;
  gap: 0.5rem;
  align-items: center;
  padding: 0.75rem 1rem;
  border: 1px solid var(--warning-mark);
  border-radius: 0.75rem;
  background: var(--warning-soft);
}

.missed p { flex: 1 1 24rem; overflow-wrap: anywhere; }
.notice-day h2 { overflow-wrap: anywhere; }

@media screen and (max-width: 40rem) {
  .errand { grid-template-columns: auto minmax(0, 1fr) auto; column-gap: 0.75rem; align-items: start; }
  .what { grid-column: 2 / -1; }
  .amount { grid-column: 2; }
}
