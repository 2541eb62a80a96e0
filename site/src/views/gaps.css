:global(#gaps) { cursor: crosshair; }
.overlay { position: absolute; inset: 0; }
.faint { opacity: 0.3; }
.crossing {
  position: absolute;
  width: 11px;
  height: 11px;
  translate: -50% 50%;
  border: 2px solid var(--foreground);
  border-radius: 50%;
  background: var(--panel);
  transition: left 0.25s, bottom 0.25s;
}
.crossing b {
  position: absolute;
  bottom: 12px;
  left: 50%;
  translate: -50%;
  padding: 0 0.25rem;
  border-radius: 4px;
  font-size: 0.72rem;
  color: var(--panel);
  background: var(--foreground);
}

/* The labels would collide on a phone, and the list above the chart has the same amounts. */
@media (width < 34rem) { .crossing b { display: none; } }
