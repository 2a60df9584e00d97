section { display: grid; gap: 0.6rem; padding-bottom: 0.9rem; border-bottom: 1px solid var(--border); }
h2 { display: flex; align-items: center; gap: 0.5rem; margin: 0; font-size: 1rem; }
p { margin: 0; }

.remove { margin-left: auto; }
.thirds { grid-template-columns: repeat(3, 1fr); }
.outlook { color: var(--muted-foreground); }
