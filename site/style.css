@import "stet/look";

/* The magenta and the amber are from the front panels of the PDP-11 and the PDP-8. */
@palette { color: #9c2763; gray: warm }

:root {
  --floor: light-dark(#fbf7ec, #262226);
  --tile-line: light-dark(#e6dec9, #373137);
  --wall: light-dark(#3d3540, #6d6370);
  --on-wall: #f1e9dc;
  --weak: light-dark(#c23d1d, #ff8d6b);
  --motion: light-dark(#0b7a75, #4fd1c5);
  --person: light-dark(#4a43c4, #a9a4ff);
  --pin: #1f5f8b;
  --idle: light-dark(#cfcabb, #57535a);
  --on-idle: light-dark(#2b2529, #f1ece4);
  --shifted: #f0ad3c;
  --on-shifted: #33210a;
  --wanted: light-dark(#9c2763, #c93d85);
  --on-wanted: white;
}

.app {
  --stage-height: max(100dvh - 15.25rem, 18rem);
  display: grid;
  grid-template: auto minmax(0, 1fr) / minmax(0, 1fr) 25rem;
  height: 100dvh;
}

.floor-side { display: flex; flex-direction: column; gap: 0.6rem; padding: 0.75rem 1.1rem; overflow-y: auto; }

.scene { position: relative; display: flex; flex: 1; flex-direction: column; gap: 0.2rem; }

.under-floor { display: grid; flex: none; align-content: center; min-height: 6.5rem; gap: 0.3rem; padding: 0.6rem 0.8rem; border: 1px solid var(--border); border-radius: calc(var(--radius) * 1.5); background: var(--card); }

.side { display: flex; flex-direction: column; border-left: 1px solid var(--border); background: var(--card); }
.side [role=tablist] { flex: none; margin: 0; padding-inline: 1.1rem; }

.pane { display: flex; flex: 1; flex-direction: column; gap: 0.8rem; min-height: 0; margin: 0; padding: 0.8rem 1.1rem; overflow-y: auto; }

.tight, .together { font-size: 0.85rem; font-weight: 600; }
.tight { color: var(--weak); }
.together { color: var(--person); white-space: nowrap; }

.fields { display: grid; grid-template-columns: 1fr 1fr; gap: 0.6rem; }
.fields :is(input:not([type=checkbox]), select) { width: 100%; min-width: 0; }

@media (max-width: 900px) {
  .app { --stage-height: 65dvh; display: block; height: auto; }
  .floor-side { padding-inline: 0.6rem; }
  .side { border-top: 1px solid var(--border); border-left: 0; }
}

/* A printout is the drawing and then the side panel, to take into the storeroom. */
@media print {
  .app { --stage-height: 11cm; display: block; height: auto; }
  .floor-side, .pane { overflow: visible; }
  .side { border: 0; }
  .app :is(.under-floor, [role=tablist], .zoomable-buttons, button.icon, .offer) { display: none; }
}
