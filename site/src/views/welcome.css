.welcome {
  display: flex;
  flex-wrap: wrap;
  gap: 3rem 5rem;
  align-items: center;
  padding-block: clamp(1rem, 9vw, 7rem);
}

.pitch { display: grid; flex: 3 1 26rem; gap: 1.25rem; }
h2 { font-size: clamp(2.2rem, 5vw, 3.5rem); line-height: 1.05; }
p { color: var(--muted-foreground); font-size: 1.15rem; }
button { min-height: 2.75rem; padding-inline: 1.1rem; }

figure {
  display: grid;
  flex: 2 1 20rem;
  gap: 1rem;
  box-shadow: 0 1.5rem 3rem -1.5rem rgb(0 0 0 / 0.3);
  rotate: 1.5deg;
}
