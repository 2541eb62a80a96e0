.summary { container-type: inline-size; }
dl { display: grid; grid-template-columns: repeat(4, 1fr); gap: 0.75rem 1.75rem; margin: 0; }
dl > div {
  position: relative;
  padding: 0.9rem 1rem;
  border: 1px solid var(--border);
  border-top: 4px solid var(--series, var(--foreground));
  border-radius: var(--radius);
  background: var(--panel);
}
.markup::before, .total::before {
  position: absolute;
  inset: 0 100% 0 auto;
  width: calc(1.75rem + 2px);
  display: grid;
  place-items: center;
  font-size: 1.3rem;
  color: var(--muted-foreground);
}
.markup::before { content: "+"; }
.total::before { content: "="; }
dt { font-size: 0.85rem; font-weight: 600; }
dd { margin: 0; }
.figure { font: 700 clamp(1.4rem, 3.2cqi, 2.1rem) / 1.3 var(--font-heading); color: var(--series, inherit); }
.note { font-size: 0.8rem; color: var(--muted-foreground); }
p { margin: 0.8rem 0 0; color: var(--muted-foreground); }
b { color: var(--foreground); }

@container (width < 46rem) {
  dl { grid-template-columns: 1fr 1fr; }
  dl > div { padding: 0.7rem; }
  .total::before { content: none; }
}
