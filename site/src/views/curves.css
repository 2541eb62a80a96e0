.readout { font-size: 0.85rem; }
.readout b { color: var(--foreground); }
.target { position: absolute; width: 100%; border-top: 1px dashed var(--foreground); }
.target span { position: absolute; top: 1px; left: 0.2rem; font-size: 0.72rem; font-weight: 600; }
