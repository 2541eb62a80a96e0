@import "stet/look";

@palette { color: #27496d; gray: warm }

:root {
  --font-heading: "Iowan Old Style", Charter, "Palatino Linotype", "Liberation Serif", serif;
  --font-sans: -apple-system, "Segoe UI", Roboto, "Liberation Sans", sans-serif;
  --font-size: 0.9375rem;
  --radius: 8px;
  --axis-width: 2.5rem;
  --axis-overhang: 1rem;
  --paper: light-dark(#f7f3ea, #17181c);
  --panel: light-dark(#fffefb, #202228);
  --grid: light-dark(#e9e4d8, #33363e);
  --fee: light-dark(#4a5568, #aab4c5);
  --markup: light-dark(#c23b3b, #ff8a80);
  --lost: light-dark(#7d3c98, #d2a3ea);
  --bank: light-dark(#2f62c4, #7aa5f7);
  --cash: light-dark(#cf7c0a, #f0ab45);
  --wallet: light-dark(#0d8a74, #45c9ae);
}

/* Each of these classes colors the marks inside it. */
.fee { --series: var(--fee); }
.markup { --series: var(--markup); }
.lost { --series: var(--lost); }
.by-bank { --series: var(--bank); }
.by-cash { --series: var(--cash); }
.by-wallet { --series: var(--wallet); }

body { background: var(--paper); font-variant-numeric: lining-nums tabular-nums; }

/* This is the edge of an airmail envelope. */
body::before {
  content: "";
  display: block;
  height: 10px;
  background: repeating-linear-gradient(-45deg,
    var(--markup) 0 18px, transparent 18px 30px, var(--bank) 30px 48px, transparent 48px 60px);
}

.page { display: grid; gap: 1.5rem 2rem; max-width: 86rem; margin: auto; padding: 1.75rem clamp(0.75rem, 3vw, 2rem) 3rem; }
main { display: grid; grid-template-columns: minmax(0, 1fr); gap: 1.25rem; align-content: start; }

.masthead { grid-column: 1 / -1; }
.masthead h1 { margin: 0.2rem 0 0.4rem; font-size: clamp(2rem, 5vw, 3.2rem); line-height: 1.05; }
.masthead p { max-width: 46rem; margin: 0; font-size: 1rem; color: var(--muted-foreground); }
.masthead b { color: var(--series); }
.masthead .eyebrow { font-size: 0.75rem; font-weight: 600; letter-spacing: 0.08em; text-transform: uppercase; }

.pair { display: grid; grid-template-columns: repeat(auto-fit, minmax(min(22rem, 100%), 1fr)); gap: 1.25rem; }
.panel { --background: var(--panel); scroll-margin-top: 1rem; position: relative; padding: 1.1rem clamp(0.75rem, 2vw, 1.4rem); border: 1px solid var(--border); border-radius: var(--radius); background: var(--panel); }
.panel h2 { margin: 0; font-size: 1.4rem; }
.heading { display: flex; flex-wrap: wrap; align-items: baseline; gap: 0.1rem 1rem; margin-bottom: 0.5rem; }
.pair .heading { flex-direction: column; }
.hint { margin: 0; font-size: 0.87rem; color: var(--muted-foreground); }
.toolbar { display: flex; flex-wrap: wrap; align-items: center; gap: 0.4rem 0.75rem; }
.finding { margin: 0.4rem 0 0; }

#curves { --plot-height: 17rem; }
#amounts { --plot-height: 6.5rem; }
#brush { cursor: crosshair; touch-action: pan-y; user-select: none; }
#gaps { cursor: crosshair; }
#statement { width: min(76rem, 100vw - 1rem); max-width: none; }
:root:has(:modal) { overflow: hidden; }
#seasons { --column-gap: 0.7%; }

/* A pinned tip lets a finger through to what's under it, and no other tip shows beside it. */
#pinned-tip { pointer-events: none; }
:root:has(#pinned-tip) .hover-tip { display: none; }

.ranking { display: grid; gap: 0.8rem; margin: 0.8rem 0 0; padding: 0; list-style: none; }
.ranking li { display: grid; grid-template-columns: 1fr auto; gap: 0.2rem 0.5rem; margin: 0; }
.ranking .bar { grid-column: 1 / -1; }
.ranking small { margin-inline-start: 0.25rem; white-space: nowrap; color: var(--muted-foreground); }

.keys { display: flex; flex-wrap: wrap; gap: 0.2rem 0.7rem; margin: 0; font-size: 0.78rem; color: var(--muted-foreground); }
.key { white-space: nowrap; }
.key::before { content: ""; display: inline-block; width: 0.7em; height: 0.7em; margin-inline-end: 0.4em; border-radius: 50%; background: var(--series); }

.bar { display: flex; height: 14px; }
.bar i { background: var(--series); transition: width 0.25s; }

.choice:hover { background: var(--grid); }
.choice[aria-pressed="true"] { color: var(--foreground); background: var(--panel); box-shadow: inset 0 0 0 1.5px var(--foreground); }

/* A high-contrast theme and a printer both drop backgrounds, but these ones are the data. */
.bar, .stacks i, .track, .key::before { forced-color-adjust: none; print-color-adjust: exact; }

@media screen and (forced-colors: active) {
  /* The look would fill a chosen button, which would hide its bar, so it gets a thick edge. */
  .choice[aria-pressed="true"], button[aria-current="page"] {
    forced-color-adjust: none;
    border-color: Highlight;
    color: CanvasText;
    background: Canvas;
    box-shadow: inset 0 0 0 3px Highlight;
  }
  button:disabled { opacity: 1; }
}

/* The line that names the selection mustn't cover the end of the page, or what Tab reaches. */
@media (width < 60rem) {
  .page { padding-bottom: 5.5rem; }
  :root:has(#selection-line) { scroll-padding-bottom: 5.5rem; }
}

@media (width >= 60rem) {
  .page { grid-template-columns: 16.5rem minmax(0, 1fr); }
}

@media (width >= 76rem) {
  .masthead { display: grid; grid-template-columns: auto 1fr; align-items: center; column-gap: 3rem; }
  .masthead .eyebrow { grid-column: 1 / -1; }
}

@media print {
  /* A grid's rows overlap or overrun when they're split between sheets. */
  .page, main { display: block; }
  .page > aside, main > :not(dialog) { margin-top: 1.25rem; }
  #amounts, #curves, .pair > * { break-inside: avoid; }

  /* Space after the last line could start a blank sheet, as would the page behind the receipts. */
  .page, #statement { padding-bottom: 0; }
  .page:has(#statement) { visibility: hidden; height: 0; overflow: hidden; }
  #statement { visibility: visible; }
}

@media (prefers-reduced-motion: reduce) {
  * { transition: none !important; }
}
