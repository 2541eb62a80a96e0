.drawing { position: absolute; inset: 0; width: 100%; height: 100%; overflow: visible; clip-path: inset(-3px); pointer-events: none; }
.drawing :global(path) { fill: none; stroke: var(--series); stroke-linecap: round; vector-effect: non-scaling-stroke; }
.drawing :global(.dots) { stroke-width: 4; opacity: 0.3; }
.drawing :global(.curve) { stroke-width: 3; transition: d 0.25s; }
.drawing :global(.dots.bold) { stroke-width: 8; opacity: 0.75; }
.drawing :global(.bold ~ .curve) { stroke-width: 1.5; stroke: color-mix(in srgb, var(--series) 65%, var(--foreground)); }
.cursor { position: absolute; inset-block: 0; border-left: 1px solid var(--foreground); pointer-events: none; }
