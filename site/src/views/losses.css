.bar { height: 8px; }
