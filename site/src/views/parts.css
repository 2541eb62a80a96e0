.panel { --background: var(--panel); scroll-margin-top: 1rem; position: relative; padding: 1.1rem clamp(0.75rem, 2vw, 1.4rem); border: 1px solid var(--border); border-radius: var(--radius); background: var(--panel); }
.panel h2 { margin: 0; font-size: 1.4rem; }
.heading { display: flex; flex-wrap: wrap; align-items: baseline; gap: 0.1rem 1rem; margin-bottom: 0.5rem; }

.key { white-space: nowrap; }
.key::before { content: ""; display: inline-block; width: 0.7em; height: 0.7em; margin-inline-end: 0.4em; border-radius: 50%; background: var(--series); print-color-adjust: exact; }
