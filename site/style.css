@import "stet/look";

@palette { color: #17694f; gray: warm }

:root {
  --font-size: 15px;
  --font-heading: "Iowan Old Style", Charter, Georgia, "Liberation Serif", serif;
  --paper: light-dark(#f7f4ed, #141311);
}

html, body { background: var(--paper); }
h1, h2 { font-family: var(--font-heading); letter-spacing: -0.01em; }
h2 { font-size: 1.6rem; }
h1, h2, h3, p, figure, dl, dd { margin: 0; }

.panel {
  --background: var(--card);
  padding: clamp(1rem, 3vw, 1.75rem);
  border: 1px solid var(--border);
  border-radius: 1rem;
  background: var(--card);
}

.eyebrow {
  color: var(--muted-foreground);
  font: 600 0.75rem/1.4 var(--font-sans);
  letter-spacing: 0.07em;
  text-transform: uppercase;
}

.amount { font-variant-numeric: tabular-nums; white-space: nowrap; }

.receipt { display: grid; grid-template-columns: 1fr; gap: 0.45rem; }
.receipt > div { display: flex; gap: 1rem; align-items: baseline; justify-content: space-between; }
.receipt dt { color: inherit; font-size: inherit; overflow-wrap: anywhere; }
.receipt dd { font-variant-numeric: tabular-nums; white-space: nowrap; }
.receipt .total { padding-top: 0.5rem; border-top: 1px dashed var(--input); font-weight: 600; }
.receipt .total dd { color: var(--success); font: 700 1.6rem/1.2 var(--font-heading); }
.receipt .total.loss dd { color: var(--destructive); }

@media print {
  html, body { background: none; }
  .panel { padding: 0; border: 0; }
  .screen-only { display: none !important; }
}
