ul {
  display: flex;
  flex-wrap: wrap;
  align-content: center;
  gap: 0.1rem 0.9rem;
  min-height: 2rem;
  margin: 0;
  padding: 0 7.5rem 0 0;
  color: var(--muted-foreground);
  font-size: 0.8rem;
}

li { display: flex; align-items: center; gap: 0.35rem; margin: 0; }
i { display: grid; place-items: center; width: 1rem; height: 1rem; border-radius: 3px; print-color-adjust: exact; }

.wanted { background: var(--wanted); }
.shifted { background: var(--shifted); }
.wheeled { background: radial-gradient(circle, #231d22 1.6px, transparent 2.1px) 0 0 / 50% 50%, #cfcabb; }
.person { border: 1px solid var(--person); background: radial-gradient(circle, var(--person) 2.5px, transparent 3px), color-mix(in srgb, var(--person) 25%, transparent); }
.pinned { border-radius: 50%; background: var(--pin); color: white; }
.pinned :global(svg) { width: 0.7rem; height: 0.7rem; rotate: 35deg; }

.fragile {
  border: 1px dashed var(--weak);
  background: repeating-linear-gradient(-45deg, color-mix(in srgb, var(--weak) 30%, transparent) 0 3px, transparent 3px 6px);
}
