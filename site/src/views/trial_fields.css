.fields { display: grid; grid-template-columns: repeat(auto-fill, minmax(12.5rem, 1fr)); gap: 0.8rem 1.25rem; align-items: start; margin: 0.8rem 0 0.6rem; }
fieldset { display: grid; grid-template-columns: 1fr 1fr; gap: 0.3rem 0.5rem; align-items: end; min-width: 0; margin: 0; padding: 0; border: 0; }
legend { margin-bottom: 0.2rem; padding: 0; font-size: 0.9rem; font-weight: 700; }
label { min-width: 0; margin: 0; gap: 0.15rem; }
input { width: 100%; min-width: 0; }
.input:has([aria-invalid="true"]) { border-color: var(--destructive); }
button { padding-inline: 0.4rem; }

/* What's allowed goes under both fields, so that neither moves. */
[role="alert"] { order: 1; grid-column: 1 / -1; }
