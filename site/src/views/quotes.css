.hint { margin-top: 0.6rem; }
label { display: flex; align-items: center; gap: 0.6rem; margin-block: 0.5rem; white-space: nowrap; }
input { width: 6rem; }
.quotes { display: grid; grid-template-columns: repeat(auto-fit, minmax(min(16rem, 100%), 1fr)); gap: 0.75rem; margin-top: 0.3rem; }
.quote {
  display: grid;
  grid-template: auto 1fr auto / 1fr auto;
  gap: 0.5rem;
  padding: 0.8rem;
  border-radius: var(--radius);
  font-size: 0.87rem;
  background: color-mix(in srgb, var(--series) 8%, var(--panel));
}
h4 { margin: 0; font-size: 0.95rem; }
.quote :is(dl, p, small) { grid-column: 1 / -1; margin: 0; }
dl { display: grid; grid-template-columns: 1fr auto; gap: 0.2rem 0; }
dt { color: inherit; font: inherit; }
dd { margin: 0; text-align: end; }
.sum { padding-top: 0.2rem; border-top: 1px solid var(--foreground); font-weight: 700; }
small { color: var(--muted-foreground); }
