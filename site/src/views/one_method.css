h3 { margin: 0; font: 700 1.15rem var(--font-heading); }
dl { display: grid; gap: 0.3rem 0.75rem; margin: 0.5rem 0; }
dl > div {
  display: flex;
  align-items: baseline;
  justify-content: space-between;
  gap: 0.75rem;
  padding: 0.4rem 0.7rem;
  border-radius: var(--radius);
  background: color-mix(in srgb, var(--series) 8%, var(--panel));
}
dt { color: inherit; font: inherit; }
dd { margin: 0; font-weight: 700; text-align: end; }
dl > .not-offered { background: none; outline: 1px dashed var(--border); outline-offset: -1px; color: var(--muted-foreground); }
.not-offered dd { font-size: 0.82rem; font-weight: 400; }
p { margin: 0; font-size: 1.05rem; font-weight: 700; }

@media (width > 48rem) {
  dl { grid-template-columns: repeat(3, 1fr); }
}
