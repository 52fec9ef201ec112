.stage {
  display: grid;
  grid-template: minmax(0, 1fr) minmax(0, 1fr) auto / minmax(0, 1fr);
  background: var(--mask);
  color: #dfe8e4;
}

figure {
  display: grid;
  grid-template: auto minmax(0, 1fr) / minmax(0, 1fr);
  gap: 0;
  margin: 0;
}

figcaption {
  display: flex;
  flex-wrap: wrap;
  gap: 0 0.6rem;
  align-items: baseline;
  margin: 0;
  padding: 0.3rem 1rem;
  background: var(--mask-dark);
  color: #a5c2b7;
  font-size: 0.8rem;
}

figcaption strong { color: #fff; font-size: 0.9rem }
.window { position: relative; overflow: hidden; container-type: size }

/* A zoom is in shares of this box, so it has to be exactly the drawing's shape. */
.window :global(.zoomable-picture) {
  position: absolute;
  inset: 0;
  width: min(100cqw, 100cqh * var(--shape));
  height: min(100cqh, 100cqw / var(--shape));
  margin: auto;
}

/* In a column, the zoom buttons stay clear of the board. */
@media (width >= 60rem) {
  .window :global(div:has(> button)) { flex-direction: column }
}

.no-parts {
  position: absolute;
  inset: 50% auto auto 50%;
  margin: 0;
  padding: 0.4rem 0.9rem;
  border-radius: var(--radius);
  background: var(--mask-dark);
  translate: -50% -50%;
  pointer-events: none;
}

footer {
  display: flex;
  gap: 0.6rem;
  align-items: center;
  min-height: 3rem;
  padding: 0.2rem 1rem;
  background: var(--mask-dark);
  font-size: 0.8rem;
}

footer button { flex: none }
ul { min-width: 0; margin: 0; padding: 0; list-style: none }
li { margin: 0 }
#picked strong { color: var(--picked) }

.legend { display: flex; flex-wrap: wrap; gap: 0 1rem }
.legend li { display: flex; gap: 0.35rem; align-items: center }
.legend :global(svg) { color: var(--unsized) }
.legend i { width: 1rem; height: 0.6rem }
.colliding { background: var(--colliding) }
.repeated { background: var(--repeated) }
.far { border: 1px dashed #7fd6b4aa }
.edge { border-left: 2px solid #fff; background: #6d8fa3 }

@media (width < 60rem) {
  .stage { display: block }
  .window { height: 64vw }
}
