/* This sheet has the colors, the fonts and the classes that several files' views use. A rule for one
   file's views, on screen or on paper, is in the sheet beside it, as curves.css is for curves.stet.
   There, :global() marks an element that another file draws, such as the section of a Panel.
   The one exception is high contrast, which is all in high_contrast.css. */
@import "stet/look";
@import "./high_contrast.css";

@palette { color: #27496d; gray: warm }

:root {
  --font-heading: "Iowan Old Style", Charter, "Palatino Linotype", "Liberation Serif", serif;
  --font-sans: -apple-system, "Segoe UI", Roboto, "Liberation Sans", sans-serif;
  --font-size: 0.9375rem;
  --radius: 8px;
  --axis-width: 2.5rem;
  --axis-overhang: 1rem;
  --paper: light-dark(#f7f3ea, #17181c);
  --panel: light-dark(#fffefb, #202228);
  --grid: light-dark(#e9e4d8, #33363e);
  --fee: light-dark(#4a5568, #aab4c5);
  --markup: light-dark(#c23b3b, #ff8a80);
  --lost: light-dark(#7d3c98, #d2a3ea);
  --bank: light-dark(#2f62c4, #7aa5f7);
  --cash: light-dark(#cf7c0a, #f0ab45);
  --wallet: light-dark(#0d8a74, #45c9ae);
}

/* Each of these classes colors the marks inside it. */
.fee { --series: var(--fee); }
.markup { --series: var(--markup); }
.lost { --series: var(--lost); }
.by-bank { --series: var(--bank); }
.by-cash { --series: var(--cash); }
.by-wallet { --series: var(--wallet); }

body { background: var(--paper); font-variant-numeric: lining-nums tabular-nums; }

/* This is the edge of an airmail envelope. */
body::before {
  content: "";
  display: block;
  height: 10px;
  background: repeating-linear-gradient(-45deg,
    var(--markup) 0 18px, transparent 18px 30px, var(--bank) 30px 48px, transparent 48px 60px);
}

.hint { margin: 0; font-size: 0.87rem; color: var(--muted-foreground); }
.toolbar { display: flex; flex-wrap: wrap; align-items: center; gap: 0.4rem 0.75rem; }

/* A heading with a line above it, which starts a new part of a panel. */
.ruled { margin: 1rem 0 0; padding-top: 1rem; border-top: 1px solid var(--border); }
h3.ruled { font-size: 1.1rem; }

.ranking { display: grid; gap: 0.8rem; margin: 0.8rem 0 0; padding: 0; list-style: none; }
.ranking li { display: grid; grid-template-columns: 1fr auto; gap: 0.2rem 0.5rem; margin: 0; }
.ranking .bar { grid-column: 1 / -1; }
.ranking small { margin-inline-start: 0.25rem; white-space: nowrap; color: var(--muted-foreground); }

.keys { display: flex; flex-wrap: wrap; gap: 0.2rem 0.7rem; margin: 0; font-size: 0.78rem; color: var(--muted-foreground); }

/* A printer drops backgrounds, unless they're marked as exact. */
.bar { display: flex; height: 14px; print-color-adjust: exact; }
.bar i { background: var(--series); transition: width 0.25s; }

.choice:hover { background: var(--grid); }
.choice[aria-pressed="true"] { color: var(--foreground); background: var(--panel); box-shadow: inset 0 0 0 1.5px var(--foreground); }

@media (prefers-reduced-motion: reduce) {
  * { transition: none !important; }
}
