.review {
  display: grid;
  grid-template-columns: minmax(0, 23rem) minmax(0, 1fr);
  gap: 1.5rem;
  align-items: start;
}

.queue {
  position: relative;
  display: grid;
  gap: 0.25rem;
  max-height: max(36rem, 80vh);
  margin: 0.4rem -0.25rem 0;
  padding: 0.25rem;
  overflow: auto;
  list-style: none;
}

.queue li { margin: 0; }

.queue-row {
  display: flex;
  gap: 0.75rem;
  align-items: center;
  width: 100%;
  padding: 0.6rem;
  border: 1px solid transparent;
  border-radius: 0.75rem;
  text-align: start;
}

.queue-row:hover { background: var(--card); }
.queue-row[aria-current="true"] { border-color: var(--ring); background: var(--card); }
.about { display: grid; flex: 1; overflow-wrap: anywhere; }
.standing { display: grid; gap: 0.15rem; justify-items: end; white-space: nowrap; }
.hints { display: flex; flex-wrap: wrap; gap: 0.25rem 0.6rem; margin-top: 0.5rem; }
.hints small { font-size: 0.75rem; }
small { color: var(--muted-foreground); }
.rise-mark { display: flex; gap: 0.3rem; align-items: center; color: var(--warning); font-weight: 600; }

@media (max-width: 56rem) {
  .review { grid-template-columns: minmax(0, 1fr); gap: 0.5rem; }
  .hints { display: none; }
  .queue { grid-auto-columns: min(20.5rem, 88%); grid-auto-flow: column; }
}

@media screen and (max-width: 40rem) {
  .queue-row { gap: 0.5rem; height: 100%; padding-block: 0.35rem; }
  .about, .about small { line-height: 1.25; }
}
