.headline { margin: 1rem 0 0; padding-top: 1rem; border-top: 1px solid var(--border); font: 700 clamp(1.3rem, 4vw, 1.9rem) / 1.2 var(--font-heading); }
