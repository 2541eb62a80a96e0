.day { display: grid; grid-template-columns: 8.2rem 1fr 9.5rem; align-items: center; gap: 0.2rem 0.5rem; width: min(35rem, 100%); }
.day input { width: 100%; min-width: 0; }
.day small { grid-column: 1 / -1; text-align: end; }

@media (width < 34rem) {
  .day { grid-template-columns: 8.2rem 1fr; }
  .day [type="date"] { grid-column: 1 / -1; }
}
