.help { width: min(42rem, 100% - 2rem); max-width: none; }
.columns { --column-width: 15rem; }
h2 { outline: none; }
h3 { margin-bottom: 0.4rem; font-size: 0.95rem; }
