.named { display: flex; align-items: center; gap: 0.45rem; overflow-wrap: anywhere; }
.inventory { flex: none; font-size: 0.85rem; }
.inventory :global(:is(th, td)) { padding: 0.3rem 0.3rem; }
