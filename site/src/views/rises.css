.rises { display: grid; gap: 0.5rem; padding: 0.7rem 1rem; border-radius: 0.6rem; background: var(--warning-soft); }
.rise { display: grid; grid-template-columns: auto minmax(0, 1fr); gap: 0.5rem; overflow-wrap: anywhere; }
.rise > .icon-line { display: flex; align-items: center; height: 1lh; }
.at-rise { display: grid; grid-template-columns: repeat(auto-fit, minmax(8rem, 1fr)); gap: 0.5rem; }
