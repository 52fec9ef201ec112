svg { display: block; width: 100%; height: 4.25rem; border-radius: 4px; background: var(--mask) }

path {
  fill: currentColor;
  fill-opacity: 0.35;
  stroke: currentColor;
  stroke-width: 0.8px;
  vector-effect: non-scaling-stroke;
}

.on-top { color: #bfe3d4 }
.on-bottom { color: #ffa24d }
.dots { stroke-width: 1.3px; stroke-linecap: round }
