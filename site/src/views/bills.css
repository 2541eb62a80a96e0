h3 { margin: 1rem 0 0.2rem; padding-top: 1rem; border-top: 1px solid var(--border); font-size: 1.1rem; }
.heads { margin: 0 0 0.5rem; }
