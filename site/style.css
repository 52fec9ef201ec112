@import "stet/look";

@palette { color: #0d7a5a }

/* The board keeps these colors in light and dark alike. */
:root {
  --mask: #0e3a2e;
  --mask-dark: #092a21;
  --colliding: #ff5a4f;
  --repeated: #ffc93c;
  --unsized: #d9b3ff;
  --picked: #5ee0ff;
}

.app { display: grid; grid-template: auto minmax(0, 1fr) / minmax(0, 1fr); height: 100dvh }
main { display: grid; grid-template: minmax(0, 1fr) / minmax(0, 1fr) clamp(35rem, 44vw, 46rem) }

.top-bar {
  display: flex;
  flex-wrap: wrap;
  gap: 0.5rem 0.9rem;
  align-items: center;
  padding: 0.55rem 1rem;
  border-bottom: 1px solid var(--border);
}

.top-bar .ghost { padding-inline: 0.5rem }
h1 { display: flex; gap: 0.5rem; align-items: center; margin: 0; font-size: 1.05rem }
h1 svg { color: var(--primary-text) }
#file-name { color: var(--muted-foreground); overflow-wrap: anywhere }
#customer { max-width: 100%; white-space: normal; overflow-wrap: anywhere }

/* A toast may quote a file's name, which can be one long word. */
[data-kind] { overflow-wrap: anywhere }

textarea { min-height: 12rem; max-height: 50vh; font-family: var(--font-mono, monospace) }

.app.dropping::after {
  content: "Drop the placement file to inspect it";
  position: fixed;
  inset: 0.75rem;
  z-index: 10;
  display: grid;
  place-items: center;
  border: 3px dashed #7fd6b4;
  border-radius: 1rem;
  background: #092a21e6;
  color: #fff;
  font-size: 1.5rem;
  pointer-events: none;
}

.side-panel { display: grid; grid-template: auto minmax(0, 1fr) / minmax(0, 1fr) }
.side-panel [role=tablist] { margin: 0; padding-inline: 1.1rem }
.side-panel [role=tabpanel] { position: relative; display: block; margin: 0; padding: 0; overflow-y: auto }

.side-panel .alert {
  display: flex;
  align-items: center;
  justify-content: space-between;
  margin: 0;
  border-radius: 0;
}

.side-panel .alert button { flex: none }

.finding {
  display: grid;
  grid-template-columns: minmax(0, 1fr);
  gap: 0.6rem;
  padding: 0.9rem 1.1rem;
}

.finding + .finding { border-top: 1px solid var(--border) }
.finding > header { display: flex; flex-wrap: wrap; gap: 0.3rem 0.6rem; align-items: center }
.finding h2 { margin: 0; font-size: 1.05rem }
.finding p { margin: 0 }

/* Beside the drawings a table has to be tight. On a phone its rows become cards instead. */
@media (width >= 60rem) {
  .finding :is(td, th) { padding-inline: 0.4rem }
  .finding td { padding-block: 0.3rem }
  .finding td.wrap { width: 100%; min-width: 7rem }
}

/* A row of cards, one of which is chosen. */
.choices { display: grid; grid-auto-flow: column; grid-auto-columns: minmax(0, 1fr); gap: 0.5rem }

.choice {
  display: flex;
  flex-direction: column;
  gap: 0.35rem;
  align-items: stretch;
  padding: 0.5rem;
  border: 1px solid var(--border);
  border-radius: var(--radius);
  font-size: 0.8rem;
  font-weight: 400;
  cursor: pointer;
}

.choice:hover { background: var(--muted) }
.choice:has(:checked) { border-color: var(--ring); outline: 1px solid var(--ring) }
.choice .title { display: flex; flex-wrap: wrap; gap: 0.35rem; align-items: center; font-weight: 600 }
.choice input { margin: 0 }
.fact { display: flex; flex-wrap: wrap; column-gap: 0.3rem; align-items: center; line-height: 1.3 }
.fact small { width: 100%; color: var(--muted-foreground); font-size: 0.75rem }
.fact b { font-variant-numeric: tabular-nums }

@media (width < 60rem) {
  .app { height: auto }
  main { display: block }
  .top-bar .row { --gap: 0.1rem; margin-inline-start: 0 }
  .top-bar .row > button { padding-inline: 0.4rem }
}
