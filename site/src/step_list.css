.steps { position: relative; flex: 1; min-height: 9rem; margin-inline: -0.5rem; overflow-y: auto; }
.steps:empty { display: none; }

h3 {
  margin: 0.6rem 0.5rem 0.25rem;
  color: var(--muted-foreground);
  font-size: 0.75rem;
  letter-spacing: 0.08em;
  text-transform: uppercase;
}

ol { margin: 0; padding: 0; list-style: none; }
li { display: flex; align-items: center; margin: 0; padding-left: 0.5rem; border-radius: var(--radius); break-inside: avoid; scroll-margin-block: 3rem; }
li input { flex: none; width: 1.2rem; height: 1.2rem; }

.what { display: flex; flex: 1; align-items: center; gap: 0.6rem; min-width: 0; padding: 0.3rem 0.5rem 0.3rem 0.2rem; text-align: start; }
.count { min-width: 1.4rem; color: var(--muted-foreground); font-variant-numeric: tabular-nums; text-align: end; }
.words { display: grid; flex: 1; line-height: 1.25; overflow-wrap: anywhere; }
.how { color: var(--muted-foreground); }
.hands { display: flex; align-items: center; gap: 0.25rem; color: var(--muted-foreground); }

li[aria-current] { background: color-mix(in srgb, var(--motion) 13%, transparent); }

.done .what { opacity: 0.65; }
.done .how { text-decoration: line-through; }

.more { margin: 0.8rem 0.5rem 0.3rem; color: var(--muted-foreground); font-size: 0.85rem; }

@media print {
  .more { display: none; }
  .steps { overflow: visible; columns: 2; }
  h3 { break-after: avoid; }
}
