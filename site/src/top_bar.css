header {
  display: flex;
  grid-column: 1 / -1;
  align-items: center;
  gap: 0.9rem;
  padding: 0.6rem 1.1rem;
  border-bottom: 4px solid transparent;
  border-image: linear-gradient(90deg, var(--wanted) 60%, #5d2a6e 60% 85%, var(--shifted) 85%) 1;
  background: var(--card);
}

hgroup { flex: 1; min-width: 0; margin: 0; }
h1 { margin: 0; font-size: 1.2rem; line-height: 1.2; }
hgroup p { margin: 0; color: var(--muted-foreground); font-size: 0.85rem; }
.actions { display: flex; gap: 0.25rem; }

.lamps { display: grid; grid-template-columns: repeat(3, auto); gap: 4px; padding: 8px; border-radius: 6px; background: #231d22; }
.lamps i { width: 7px; height: 7px; border-radius: 50%; background: #5d4a48; }
.lamps i:is(:nth-child(odd), :last-child) { background: #ffb454; box-shadow: 0 0 5px #ffb454; }

@media (max-width: 560px) {
  header { gap: 0.4rem; padding-inline: 0.75rem; }
  h1 { font-size: 0.95rem; }
  hgroup p, .lamps { display: none; }
}

@media print {
  .actions { display: none; }
}
