:global(#amounts) { --plot-height: 6.5rem; }
:global(#brush) { cursor: crosshair; touch-action: pan-y; user-select: none; }
.veil { position: absolute; inset-block: -1px; background: color-mix(in srgb, var(--panel) 76%, transparent); pointer-events: none; }
.before { left: 0; border-right: 2px solid var(--foreground); }
.after { right: 0; border-left: 2px solid var(--foreground); }
.thumbs { margin: 0 var(--axis-overhang) 0 var(--axis-width); }

@media print { :global(#amounts) { break-inside: avoid; } }
