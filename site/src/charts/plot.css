.plot {
  display: grid;
  grid-template: var(--plot-height, 12rem) 1.5rem / var(--axis-width) minmax(0, 1fr);
  padding: 0.75rem var(--axis-overhang) 0 0;
  container-type: inline-size;
}
.plot > div { position: relative; }
span { position: absolute; font-size: clamp(0.6rem, 3cqi, 0.72rem); color: var(--muted-foreground); }
.up span { right: 0.5rem; translate: 0 50%; }
.across { grid-column: 2; }
.across span { top: 0.25rem; translate: -50%; }
hr { position: absolute; width: 100%; margin: 0; border: 0; border-top: 1px solid var(--grid); }
