h3 { margin-block: 0.75rem -0.4rem; }
