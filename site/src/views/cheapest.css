.day { display: grid; grid-template-columns: 8.2rem 1fr 9.5rem; align-items: center; gap: 0.2rem 0.5rem; width: min(35rem, 100%); }
.day input { width: 100%; min-width: 0; }
.day small { grid-column: 1 / -1; text-align: end; }
.strips { display: grid; gap: 1px; margin: 0.6rem -0.5rem 0; }
.strip { display: grid; grid-template-columns: 7.5rem 1fr; align-items: center; padding: 0.3rem 0.5rem; border-radius: 6px; }
.track { position: relative; height: 1.6rem; border-radius: 4px; overflow: hidden; print-color-adjust: exact; }
.segment {
  position: absolute;
  inset-block: 0;
  container-type: inline-size;
  overflow: hidden;
  white-space: nowrap;
  text-indent: 0.45rem;
  font-size: 0.78rem;
  line-height: 1.6rem;
  color: var(--foreground);
  background: color-mix(in srgb, var(--series) 38%, var(--panel));
  box-shadow: inset 3px 0 var(--series);
  transition: left 0.2s, width 0.2s;
}
.ruled { margin-bottom: 0.4rem; }
.break-evens { display: flex; flex-wrap: wrap; gap: 0.2rem 1.3rem; margin: 0; padding: 0; list-style: none; font-size: 0.87rem; }
.break-evens li { margin: 0; }

/* A segment drops the words that it has no room for. */
@container (width < 8.6rem) { .segment span { opacity: 0; } }
@container (width < 2.6rem) { .segment b { opacity: 0; } }

@media (width < 34rem) {
  .strip { grid-template-columns: 1fr; }
  .day { grid-template-columns: 8.2rem 1fr; }
  .day [type="date"] { grid-column: 1 / -1; }
}
