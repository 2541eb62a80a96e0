footer { display: grid; grid-template-columns: repeat(auto-fit, minmax(15rem, 1fr)); gap: 1rem 2rem; margin-top: 0.5rem; }
h2 { margin: 0 0 0.2rem; font-size: 0.9rem; }
p { margin: 0; font-size: 0.85rem; color: var(--muted-foreground); }
