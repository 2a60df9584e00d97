.tag-chip {
  display: inline-grid;
  place-items: center;
  flex: none;
  min-width: 1.75em;
  height: 1.75em;
  border-radius: 0.3em;
  background: var(--idle);
  color: var(--on-idle);
  font-weight: 800;
  line-height: 1;
  print-color-adjust: exact;
}

.tag-chip[data-part=shifted] { background: var(--shifted); color: var(--on-shifted); }
.tag-chip[data-part=wanted] { background: var(--wanted); color: var(--on-wanted); }
