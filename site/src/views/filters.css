aside { display: grid; gap: 0.7rem; align-content: start; }
.selected { display: flex; align-items: center; justify-content: space-between; }
.selected, .keys, h2 { padding-inline: 0.55rem; }
h2 { grid-column: 1 / -1; margin: 0.2rem 0; font: 700 0.72rem var(--font-sans); letter-spacing: 0.08em; text-transform: uppercase; }
.choices { display: grid; grid-template-columns: repeat(auto-fill, minmax(10.5rem, 1fr)); gap: 2px; }
.choice { display: grid; grid-template-columns: 1fr auto; gap: 0.2rem; padding: 0.35rem 0.55rem 0.5rem; border-radius: 6px; }
.choice :global(.bar) { grid-column: 1 / -1; height: 6px; }
.choices:has([aria-pressed="true"]) [aria-pressed="false"] { color: var(--muted-foreground); }
.choices:has([aria-pressed="true"]) [aria-pressed="false"] :global(.bar) { opacity: 0.35; }

@media (width >= 60rem) {
  aside { position: sticky; top: 0.5rem; align-self: start; max-height: calc(100dvh - 1rem); padding: 3px; overflow-y: auto; }
}
