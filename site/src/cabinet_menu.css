.about { display: grid; max-width: 18rem; margin-bottom: 0.25rem; padding: 0.3rem 0.6rem 0.45rem; border-bottom: 1px solid var(--border); overflow-wrap: anywhere; }
.about small { color: var(--muted-foreground); }
