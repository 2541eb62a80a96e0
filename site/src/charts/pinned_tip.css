/* A pinned tip lets a finger through to what's under it. */
:global(#pinned-tip) { pointer-events: none; }
:global(.hidden-by-pin) { display: none; }
