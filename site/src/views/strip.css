.strip { display: grid; grid-template-columns: 7.5rem 1fr; align-items: center; padding: 0.3rem 0.5rem; border-radius: 6px; }
.track { position: relative; height: 1.6rem; border-radius: 4px; overflow: hidden; print-color-adjust: exact; }
.segment {
  position: absolute;
  inset-block: 0;
  container-type: inline-size;
  overflow: hidden;
  white-space: nowrap;
  text-indent: 0.45rem;
  font-size: 0.78rem;
  line-height: 1.6rem;
  color: var(--foreground);
  background: color-mix(in srgb, var(--series) 38%, var(--panel));
  box-shadow: inset 3px 0 var(--series);
  transition: left 0.2s, width 0.2s;
}

/* A segment drops the words that it has no room for. */
@container (width < 8.6rem) { .segment span { opacity: 0; } }
@container (width < 2.6rem) { .segment b { opacity: 0; } }

@media (width < 34rem) {
  .strip { grid-template-columns: 1fr; }
}
