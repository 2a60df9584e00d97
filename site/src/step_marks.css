:is(polyline, path, rect, circle, text) { pointer-events: none; }

.trail { fill: none; stroke: var(--wanted); stroke-width: 3; stroke-dasharray: 0.1 8; stroke-linecap: round; }

.home { fill: none; stroke: var(--muted-foreground); stroke-width: 1; stroke-dasharray: 3 4; }
.home-tag { fill: var(--muted-foreground); font-size: 14px; font-weight: 700; text-anchor: middle; dominant-baseline: central; opacity: 0.7; }

.swept { fill: var(--motion); opacity: 0.16; }
.target { fill: none; stroke: var(--motion); stroke-width: 2; stroke-dasharray: 7 4; }
.arrow { fill: none; stroke: var(--motion); stroke-width: 4; stroke-linecap: round; stroke-linejoin: round; }

.walk { fill: none; stroke: var(--person); stroke-width: 2.5; stroke-dasharray: 6 5; stroke-linejoin: round; }
.stand { fill: color-mix(in srgb, var(--person) 25%, transparent); stroke: var(--person); stroke-width: 2; }
.head { fill: var(--person); }
