.share { display: inline-grid; grid-template-columns: auto 7rem; align-items: center; gap: 0.5rem; white-space: nowrap; }
.toolbar { justify-content: space-between; margin-bottom: 0.5rem; }
.ranks :global(:is(th span, td:not(.numeric))) { white-space: normal; }

@media (width < 22.5rem) {
  .share { grid-template-columns: auto 4.5rem; }
}

/* Between the cards and the full table, the cells close up. */
@media (48rem < width < 77rem) {
  .ranks :global(:is(th, td)) { padding-inline: 0.25rem; font-size: 0.85rem; }
}

/* There's least room just after the filters move to the side, so each bar goes under its figure. */
@media (60rem <= width < 68rem) {
  .share { grid-template-columns: 5rem; gap: 0; }
  .share :global(.bar) { height: 8px; }
}
