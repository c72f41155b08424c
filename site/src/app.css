.page { max-width: 74rem; margin-inline: auto; padding: 1.25rem clamp(0.75rem, 3vw, 2rem) 4rem; }
header { display: flex; gap: 0.75rem; align-items: center; margin-bottom: 1.25rem; }
hgroup { display: grid; flex: 1; gap: 0; }
h1 { font-size: 1.35rem; line-height: 1.1; }
hgroup p { font-size: 0.8rem; }
main { display: grid; grid-template-columns: minmax(0, 1fr); gap: 1rem; }

@media screen and (max-width: 40rem) {
  .page { padding-top: 0.6rem; }
  header { margin-bottom: 0.6rem; }
  main { gap: 0.5rem; }
}
