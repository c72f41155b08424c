.fields {
  display: grid;
  grid-template-columns: repeat(auto-fit, minmax(13rem, 1fr));
  gap: 0.75rem 1rem;
  align-items: start;
}

.whole { grid-column: 1 / -1; }
.beside { align-self: end; padding-bottom: 0.4rem; }
.joined { display: flex; gap: 0.5rem; align-items: end; }
.joined > label, .joined > select { flex: 1; min-width: 0; white-space: nowrap; }
input:not([type="checkbox"]), select { width: 100%; }
.discount { flex-wrap: wrap; }
.discount > label { flex-basis: 8.5rem; }
