.subscription { display: grid; grid-template-columns: minmax(0, 1fr); gap: 1rem; }
header { display: flex; flex-wrap: wrap; gap: 0 0.75rem; align-items: baseline; }
h2 { overflow-wrap: anywhere; }

/* The way on stays in sight when a decision makes the card taller than the window. */
footer {
  position: sticky;
  bottom: 0;
  display: flex;
  flex-wrap: wrap;
  gap: 0.25rem;
  margin-block: -0.6rem;
  padding-block: 0.6rem;
  background: var(--card);
}

footer .onward { margin-inline-start: auto; }

.terms {
  display: flex;
  flex-wrap: wrap;
  gap: 0.25rem 1.25rem;
  margin: -0.5rem 0 0;
  padding: 0;
  color: var(--muted-foreground);
  font-size: 0.85rem;
  list-style: none;
  overflow-wrap: anywhere;
}

.terms li { display: flex; gap: 0.35rem; align-items: center; margin: 0; }
.deadline { padding: 0.7rem 1rem; border-radius: 0.6rem; background: var(--secondary); }
.deadline.urgent { background: var(--destructive-soft); }
.deadline.urgent strong { color: var(--destructive); }

@media screen and (max-width: 40rem) {
  .subscription { gap: 0.6rem; padding-top: 0.6rem; }
  .terms { row-gap: 0; }
  .deadline { padding-block: 0.4rem; }

  /* A second row of buttons would cover the choices. */
  footer .ghost { padding-inline: 0.4rem; }
}
