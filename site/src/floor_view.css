text { text-anchor: middle; dominant-baseline: central; }

.outer-wall, .wall { fill: var(--wall); }
.boards, .doorway { fill: var(--floor); }
.tiles { fill: url(#tiles); }
.tile-line { fill: none; stroke: var(--tile-line); stroke-width: 1.5; }

.measure { fill: var(--on-wall); font-size: 11px; font-weight: 600; letter-spacing: 0.06em; }

.door-arrow { fill: none; stroke: var(--wanted); stroke-width: 3.5; stroke-linecap: round; stroke-linejoin: round; }
.door-label { fill: var(--foreground); font-size: 15px; font-weight: 700; }
.door-width { fill: var(--muted-foreground); font-size: 12px; }

.stripe { fill: var(--weak); opacity: 0.2; }
.weak { fill: url(#stripes); stroke: var(--weak); stroke-width: 1.5; stroke-dasharray: 5 3; }
.limit { fill: var(--weak); font-size: 13px; font-weight: 700; stroke: var(--floor); stroke-width: 4; paint-order: stroke; }
