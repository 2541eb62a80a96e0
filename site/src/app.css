.page { display: grid; gap: 1.5rem 2rem; max-width: 86rem; margin: auto; padding: 1.75rem clamp(0.75rem, 3vw, 2rem) 3rem; }
main { display: grid; grid-template-columns: minmax(0, 1fr); gap: 1.25rem; align-content: start; }

.masthead { grid-column: 1 / -1; }
.masthead h1 { margin: 0.2rem 0 0.4rem; font-size: clamp(2rem, 5vw, 3.2rem); line-height: 1.05; }
.masthead p { max-width: 46rem; margin: 0; font-size: 1rem; color: var(--muted-foreground); }
.masthead b { color: var(--series); }
.masthead .eyebrow { font-size: 0.75rem; font-weight: 600; letter-spacing: 0.08em; text-transform: uppercase; }

.pair { display: grid; grid-template-columns: repeat(auto-fit, minmax(min(22rem, 100%), 1fr)); gap: 1.25rem; }
.pair :global(.heading) { flex-direction: column; }

/* The filters are above the panels, and the line that names the selection needs room at the end. */
@media (width < 60rem) {
  .page { padding-bottom: 5.5rem; }
}

@media (width >= 60rem) {
  .page { grid-template-columns: 16.5rem minmax(0, 1fr); }
}

@media (width >= 76rem) {
  .masthead { display: grid; grid-template-columns: auto 1fr; align-items: center; column-gap: 3rem; }
  .masthead .eyebrow { grid-column: 1 / -1; }
}

@media print {
  /* A grid's rows overlap or overrun when they're split between sheets. */
  .page, main { display: block; }
  .page > :global(aside), main > :global(:not(dialog)) { margin-top: 1.25rem; }
  .pair > :global(*) { break-inside: avoid; }

  /* Space after the last line could start a blank sheet. */
  .page { padding-bottom: 0; }
}
