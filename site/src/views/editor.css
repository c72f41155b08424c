.editor { width: 36rem; }
form { gap: 0.75rem; }
h2 { font-size: 1.5rem; overflow-wrap: anywhere; }
h3 { margin: 0.25rem 0 0; padding-top: 0.75rem; border-top: 1px solid var(--border); }
