.strips { display: grid; gap: 1px; margin: 0.6rem -0.5rem 0; }
.ruled { margin-bottom: 0.4rem; }
