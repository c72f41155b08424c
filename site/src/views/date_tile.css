.date-tile {
  display: grid;
  flex: none;
  width: 2.9rem;
  overflow: hidden;
  border: 1px solid var(--border);
  border-radius: 0.5rem;
  background: var(--card);
  text-align: center;
}

small {
  background: var(--accent);
  color: var(--foreground);
  font: 700 0.65rem/1.7 var(--font-sans);
  letter-spacing: 0.06em;
  text-transform: uppercase;
}

b { font: 700 1.3rem/1.45 var(--font-heading); }
.urgent small { background: var(--destructive-fill); color: var(--destructive-foreground); }
