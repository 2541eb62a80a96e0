.break-evens { display: flex; flex-wrap: wrap; gap: 0.2rem 1.3rem; margin: 0; padding: 0; list-style: none; font-size: 0.87rem; }
.break-evens li { margin: 0; }
