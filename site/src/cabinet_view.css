.cabinet { --paint: var(--idle); --ink: var(--on-idle); outline: none; cursor: pointer; }
.cabinet[data-part=shifted] { --paint: var(--shifted); --ink: var(--on-shifted); }
.cabinet[data-part=wanted] { --paint: var(--wanted); --ink: var(--on-wanted); }

.body {
  fill: var(--paint);
  stroke: color-mix(in srgb, var(--paint) 55%, black);
  stroke-width: 1.2;
}

.cabinet:is(:hover, :focus-visible) .body { stroke: var(--motion); stroke-width: 3; }

.cabinet.clash .body { fill-opacity: 0.7; stroke: var(--weak); stroke-width: 4; }

.front { fill: #231d22; }
.lamp { fill: #5d4a48; }
.lamp.lit { fill: #ffb454; }
.wheel { fill: #231d22; stroke: #f4eee2; stroke-width: 1; }

.label { fill: var(--ink); font-size: 9.5px; font-weight: 600; text-anchor: middle; }
.label text { dominant-baseline: central; }
.tag { font-size: 14px; font-weight: 800; }
.weight { font-weight: 400; }

.pin circle { fill: var(--pin); stroke: white; stroke-width: 1.5; }
.pin path { fill: none; stroke: white; stroke-width: 1.5; stroke-linecap: round; stroke-linejoin: round; }
