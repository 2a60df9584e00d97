#sheet { fill: transparent; cursor: move; }
#sheet.crosshair { cursor: crosshair; }

.picked { fill: none; stroke: var(--motion); stroke-width: 3; }
.handle { fill: var(--card); stroke: var(--motion); stroke-width: 3; }
.size { fill: var(--foreground); stroke: var(--floor); stroke-width: 4; paint-order: stroke; font-size: 12px; font-weight: 700; text-anchor: middle; }
