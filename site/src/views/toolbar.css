.toolbar { display: flex; gap: 0.15rem; align-items: center; }
