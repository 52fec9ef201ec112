.stage {
  display: grid;
  grid-template: minmax(0, 1fr) minmax(0, 1fr) / minmax(0, 1fr);
  background: var(--mask);
  color: #dfe8e4;
}

figure {
  display: grid;
  grid-template: auto minmax(0, 1fr) / minmax(0, 1fr);
  gap: 0;
  margin: 0;
}

figcaption {
  display: flex;
  gap: 0.6rem;
  align-items: baseline;
  margin: 0;
  padding: 0.3rem 1rem;
  background: var(--mask-dark);
  color: #a5c2b7;
  font-size: 0.8rem;
}

figcaption strong { color: #fff; font-size: 0.9rem }
.window { position: relative; overflow: hidden }

@media (width < 60rem) {
  .window { height: 58vw }
}
