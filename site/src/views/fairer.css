.headline { font: 700 clamp(1.3rem, 4vw, 1.9rem) / 1.2 var(--font-heading); }
.sides { display: grid; grid-template-columns: repeat(auto-fit, minmax(min(22rem, 100%), 1fr)); gap: 1rem 2.5rem; margin-top: 0.6rem; }

.figures :global(:is(th, td)) { white-space: nowrap; }
.figures :global(tbody :is(th, td):first-child) { white-space: normal; }
.figures :global(td:last-child) { font-weight: 700; }

.habits ul { display: grid; gap: 0.5rem; margin: 0.5rem 0 0; padding: 0; list-style: none; }
.habits li { margin: 0; }
.habits h3 { margin: 0; font: 600 0.9rem var(--font-sans); }
.paired { display: grid; grid-template-columns: 4.75rem 1fr 2.75rem; align-items: center; gap: 0.4rem; font-size: 0.82rem; }
.paired > span { color: var(--muted-foreground); }
.paired b { text-align: end; }
.paired :global(.bar) { height: 11px; }
.paired:first-of-type :global(.bar) { opacity: 0.5; }

@media (width < 26rem) {
  .figures :global(:is(th, td)) { padding-inline: 0.25rem; font-size: 0.82rem; }
}
