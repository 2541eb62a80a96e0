.share { display: inline-grid; grid-template-columns: auto 7rem; align-items: center; gap: 0.5rem; }
.toolbar { justify-content: space-between; margin-bottom: 0.5rem; }
