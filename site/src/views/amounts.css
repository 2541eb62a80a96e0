:global(#amounts) { --plot-height: 6.5rem; }
:global(#brush) { cursor: crosshair; touch-action: pan-y; user-select: none; }
.veil { position: absolute; inset-block: -1px; background: color-mix(in srgb, var(--panel) 76%, transparent); pointer-events: none; }
.before { left: 0; border-right: 2px solid var(--foreground); }
.after { right: 0; border-left: 2px solid var(--foreground); }
.thumbs { margin: 0 var(--axis-overhang) 0 var(--axis-width); }

@media screen and (forced-colors: active) {
  /* The columns that aren't chosen are hatched, since faded ones would be too faint. */
  .veil {
    forced-color-adjust: none;
    border-color: Highlight;
    background: repeating-linear-gradient(45deg, Canvas 0 2px, transparent 2px 4px);
  }

  /* The browser would fill each thumb's track from the left, which isn't the chosen range. */
  .thumbs :global(input) { forced-color-adjust: none; appearance: none; }
}

@media print { :global(#amounts) { break-inside: avoid; } }
