/* The pointer's position is scaled by the drawing's size, so the drawing has to fill its element. */
.stage { width: min(100%, var(--stage-height) * var(--aspect)); margin: auto; }
svg { display: block; width: 100%; outline: none; user-select: none; }
svg.drawing { touch-action: none; }

/* The zoom buttons go beside the key, where they hide none of the floor. */
.stage :global(.zoomable) { position: static; }
.stage :global(.zoomable-buttons) { right: 0; bottom: 0; }
