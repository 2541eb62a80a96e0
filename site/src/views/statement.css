.top { display: flex; align-items: start; justify-content: space-between; gap: 1rem; }
h2 { margin: 0; font: 700 1.9rem var(--font-heading); }
.loss { font-weight: 700; color: var(--lost); }
