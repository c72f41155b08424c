/* This band is dark in both color schemes, so it has its own colors. */
.summary {
  --bright: #b9f0c8;
  --faint: rgb(255 255 255 / 0.14);
  display: flex;
  flex-wrap: wrap;
  gap: 0.75rem 3rem;
  padding: clamp(1rem, 2.5vw, 1.4rem) clamp(1rem, 3vw, 1.75rem);
  border-radius: 1rem;
  background: #12382d;
  color: #d8e8df;
}

.figures { display: grid; flex: 2 1 19rem; gap: 0.3rem; align-content: center; }
h2 { color: inherit; font: 600 0.75rem var(--font-sans); letter-spacing: 0.07em; text-transform: uppercase; }
.saving { color: var(--bright); font: 700 clamp(2.4rem, 5vw, 3.4rem) / 1.1 var(--font-heading); }
.saving.loss { color: #ffb8a8; }
.progress { display: flex; gap: 0.6rem; align-items: center; font-size: 0.8rem; }
.meter { display: flex; width: 7rem; height: 0.35rem; border-radius: 1rem; background: var(--faint); }
.meter span { border-radius: inherit; background: var(--bright); }

.chart { display: grid; flex: 3 1 19rem; gap: 0.5rem; min-width: 0; }
figcaption { display: flex; gap: 1rem; justify-content: end; font-size: 0.75rem; }
figcaption i { display: inline-block; width: 0.65rem; height: 0.65rem; margin-inline-end: 0.35rem; }
.months { display: flex; gap: clamp(2px, 0.6vw, 0.5rem); }
.month { flex: 1; min-width: 0; text-align: center; }
.month small { color: inherit; font-size: clamp(0.6rem, 1.5vw, 0.75rem); white-space: nowrap; }
.bars { position: relative; height: clamp(3rem, 8vw, 5.75rem); }
.bars span { position: absolute; inset: auto 0 0; border-radius: 4px 4px 0 0; }
.bars .after { inset-inline: 15%; }
.before { background: var(--faint); box-shadow: inset 0 0 0 1px rgb(255 255 255 / 0.35); }
.after { background: var(--bright); }

.fold { display: none; }

/* On a phone the chart folds away, to leave room for the choices. */
@media screen and (max-width: 40rem) {
  .summary { display: grid; grid-template-columns: minmax(0, 1fr); padding-block: 0.75rem; }
  .summary:not(.unfolded) .chart { display: none; }
  .figures { grid-area: 1 / 1; gap: 0.15rem; }
  .saving { font-size: 2rem; }
  .totals { font-size: 0.85rem; }

  .fold {
    display: flex;
    grid-area: 1 / 1;
    gap: 0.2rem;
    align-items: center;
    place-self: end;
    margin: -0.6rem;
    padding: 0.6rem;
    color: var(--bright);
    font-size: 0.8rem;
    outline-color: var(--bright);
  }
}

@media (prefers-reduced-motion: no-preference) {
  .bars span, .meter span { transition: height 0.35s, width 0.35s; }
}

@media print {
  .summary { --bright: black; padding-inline: 0; background: none; color: black; }
  .chart, .progress { display: none; }
}
