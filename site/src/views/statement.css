:global(#statement) { width: min(76rem, 100vw - 1rem); max-width: none; }
:global(:root:has(:modal)) { overflow: hidden; }
.top { display: flex; align-items: start; justify-content: space-between; gap: 1rem; }
h2 { margin: 0; font: 700 1.9rem var(--font-heading); }
.loss { font-weight: 700; color: var(--lost); }

/* Between the cards and the full table, as on a phone that's on its side, the cells close up. The
   table turns into cards by its own width, and a card's padding is where its labels go. */
@media (width < 77rem) {
  @container (width > 48rem) {
    .lines :global(:is(th, td)) { padding-inline: 0.25rem; font-size: 0.8rem; }
    .lines :global(:is(th span, td:not(.numeric, :first-child))) { white-space: normal; }
  }
}

/* Space after the last line could start a blank sheet, as would the page behind the receipts. */
@media print {
  :global(.page:has(#statement)) { visibility: hidden; height: 0; overflow: hidden; }
  :global(#statement) { visibility: visible; padding-bottom: 0; }
}
