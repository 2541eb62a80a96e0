:global(#curves) { --plot-height: 17rem; }
.readout { font-size: 0.85rem; }
.readout b { color: var(--foreground); }
.probe { display: flex; align-items: center; gap: 0.5rem; white-space: nowrap; }
.probe input { width: 4.5rem; }
.target { position: absolute; width: 100%; border-top: 1px dashed var(--foreground); }
.target span { position: absolute; top: 1px; left: 0.2rem; font-size: 0.72rem; font-weight: 600; }
.finding { margin: 0.4rem 0 0; }

@media print { :global(#curves) { break-inside: avoid; } }
