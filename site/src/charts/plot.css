.plot {
  display: grid;
  grid-template: var(--plot-height, 12rem) 1.5rem / var(--axis-width) minmax(0, 1fr);
  padding: 0.75rem var(--axis-overhang) 0 0;
  container-type: inline-size;
  break-inside: avoid;
  print-color-adjust: exact;
}
.plot > div { position: relative; }
.up, .across { font-size: clamp(0.6rem, 3cqi, 0.72rem); line-height: 1; }
span { position: absolute; color: var(--muted-foreground); }
.up span { right: 0.5rem; translate: 0 50%; }
.across { grid-column: 2; container-type: inline-size; }
.across span { top: 0.4rem; translate: -50%; }
hr { position: absolute; width: 100%; margin: 0; border: 0; border-top: 1px solid var(--grid); }

/* A label is left out while its axis is shorter than scales.stet says that it needs. */
@container (width < 26em) { .needs-26 { display: none; } }
@container (width < 29em) { .needs-29 { display: none; } }
@container (width < 40em) { .needs-40 { display: none; } }
