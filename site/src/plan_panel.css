.helpers { display: flex; align-items: center; gap: 0.5rem; }
.helpers > div { display: grid; flex: 1; }
.helpers :is(small, .offer) { justify-self: start; min-height: 1.25rem; font-size: 0.82rem; line-height: 1.25rem; text-align: start; }
.helpers output { min-width: 1.75rem; font-size: 1.4rem; font-weight: 700; text-align: center; }

.allowances { display: flex; flex-wrap: wrap; justify-content: space-between; gap: 0.4rem; }
.allowances label { display: flex; align-items: center; gap: 0.35rem; font-size: 0.8rem; }
.allowances input { width: 3.9rem; min-width: 0; padding-inline: 0.4rem; }

.verdict { display: grid; gap: 0.7rem; padding-top: 0.9rem; border-top: 1px solid var(--border); }
.verdict h2 { display: flex; align-items: center; gap: 0.6rem; margin: 0; font-size: 1.15rem; overflow-wrap: anywhere; }
.verdict p { margin: 0; }
.row:empty { display: none; }

.figures { display: grid; grid-auto-columns: 1fr; grid-auto-flow: column; gap: 0.5rem; margin: 0; }
.figures > div { display: flex; flex-direction: column-reverse; justify-content: start; padding: 0.45rem 0.6rem; border-radius: var(--radius); background: var(--muted); }
.figures dt { color: var(--muted-foreground); font-size: 0.78rem; }
.figures dd { margin: 0; font-size: 1.5rem; font-weight: 700; line-height: 1.15; }
