svg { width: 100%; height: 100%; overflow: visible; user-select: none }
path { fill: none; stroke-width: var(--dot) }

text {
  font: 600 10px var(--font-mono, monospace);
  fill: var(--name, #10201b);
  text-anchor: middle;
  dominant-baseline: central;
  text-rendering: geometricPrecision;
}

.grid { stroke: #ffffff12 }
.far-side { stroke: #7fd6b455; stroke-dasharray: calc(3 * var(--dot)) calc(2 * var(--dot)) }

.body { --body: #8fb3c7 }
.chip { --body: #11171a; --name: #dfe8e4 }
.capacitor { --body: #cdb48c }
.resistor { --body: #cfd8d6 }
.diode { --body: #93d6b8 }
.outline { fill: var(--body); fill-opacity: 0.92; stroke: #dfe8e466; stroke-linejoin: round }
.edge { stroke: #fff; stroke-width: calc(2 * var(--dot)) }

.cross { --name: var(--unsized) }
.cross path { stroke: var(--unsized); stroke-width: 1.8 }
.cross circle { fill: transparent }

.part { cursor: pointer }
.repeated { --body: var(--repeated); --name: #241a00; --halo: var(--repeated) }
.colliding { --body: var(--colliding); --name: #2a0300 }
.colliding:not(.repeated) { --halo: #ffb3ad }
.colliding .outline { fill-opacity: 0.75 }
.part:hover, .part.picked { --halo: var(--picked) }
.cross.repeated { --name: var(--repeated) }
.part:is(.repeated, .colliding, .picked, :hover) :is(.outline, circle) { stroke: var(--halo) }
.picked .outline { stroke-width: calc(1.5 * var(--dot)) }
