.choices, .timings { display: grid; grid-template-columns: repeat(2, 1fr); gap: 0.5rem; }

@media (min-width: 68rem) {
  .choices { grid-template-columns: repeat(4, 1fr); }
}

.option {
  display: grid;
  gap: 0.2rem;
  place-content: start;
  padding: 0.75rem;
  border: 1px solid var(--input);
  border-radius: 0.75rem;
  background: var(--card);
  text-align: start;
  transition: background-color 0.15s;
}

.option:hover { background: var(--muted); }

.option[aria-pressed="true"] {
  border-color: var(--ring);
  background: var(--selected);
  box-shadow: inset 0 0 0 1px var(--ring);
}

.option strong { display: flex; gap: 0.4rem; align-items: center; }
.option small { color: var(--muted-foreground); font-size: 0.85rem; }
.option .gain { color: var(--success); font-weight: 600; }
.option .loss { color: var(--destructive); font-weight: 600; }
.option .waiting { color: var(--foreground); font-size: 0.75rem; }
.timings .option { padding-block: 0.5rem; }
.timings strong { font-weight: 400; }
.details { display: flex; flex-wrap: wrap; gap: 0.5rem 1.5rem; }
.details label { display: flex; gap: 0.75rem; align-items: center; }
.details select { width: auto; }
.take-back { grid-column: 2 / -1; place-self: center start; white-space: normal; }

@media screen and (max-width: 40rem) {
  .option { gap: 0; padding-block: 0.4rem; }
}
