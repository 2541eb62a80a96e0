aside { display: grid; gap: 0.7rem; align-content: start; }
.selected { display: flex; align-items: center; justify-content: space-between; }
.selected, .keys, h2 { padding-inline: 0.55rem; }
h2 { grid-column: 1 / -1; margin: 0.2rem 0; font: 700 0.72rem var(--font-sans); letter-spacing: 0.08em; text-transform: uppercase; }
.choices { display: grid; grid-template-columns: repeat(auto-fill, minmax(10.5rem, 1fr)); gap: 2px; }
.choice { display: grid; grid-template-columns: 1fr auto; gap: 0.2rem; padding: 0.35rem 0.55rem 0.5rem; border-radius: 6px; }
.choice :global(.bar) { grid-column: 1 / -1; height: 6px; }
.choices:has([aria-pressed="true"]) [aria-pressed="false"] { color: var(--muted-foreground); }
.choices:has([aria-pressed="true"]) [aria-pressed="false"] :global(.bar) { opacity: 0.35; }

/* It takes no room in the page, so nothing moves under a finger when it comes or goes. */
#selection-line {
  position: fixed;
  z-index: 10;
  inset: auto 0 0;
  display: flex;
  align-items: center;
  justify-content: space-between;
  gap: 0.75rem;
  padding: 0.45rem 0.75rem;
  border-top: 1px solid var(--border);
  background: var(--panel);
  box-shadow: 0 -2px 8px rgb(0 0 0 / 0.12);
}
#selection-line p { margin: 0; font-size: 0.82rem; font-weight: 600; line-height: 1.25; }
#selection-line p::first-letter { text-transform: uppercase; }
#selection-line button { flex: none; }

/* The line mustn't cover what Tab reaches. app.css keeps the end of the page clear of it. */
@media (width < 60rem) {
  :global(:root:has(#selection-line)) { scroll-padding-bottom: 5.5rem; }
}

@media print { #selection-line { display: none; } }

@media (width >= 60rem) {
  #selection-line { display: none; }
  aside { position: sticky; top: 0.5rem; align-self: start; max-height: calc(100dvh - 1rem); padding: 3px; overflow-y: auto; }
}
