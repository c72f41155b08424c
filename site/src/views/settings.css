h3 { margin-block: 0.75rem -0.4rem; }

@media screen and (max-width: 40rem) {
  .example-note, .example-note button { font-size: 0.85rem; }
}
