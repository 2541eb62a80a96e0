.ruled { margin-bottom: 0.2rem; }
.heads { margin: 0 0 0.5rem; }
