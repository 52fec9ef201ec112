@import "stet/look";

@palette { color: #0d7a5a }

/* The board keeps these colors in light and dark alike. */
:root {
  --mask: #0e3a2e;
  --mask-dark: #092a21;
  --colliding: #ff5a4f;
  --repeated: #ffc93c;
  --unsized: #d9b3ff;
  --picked: #5ee0ff;
}

.app { display: grid; grid-template: auto minmax(0, 1fr) / minmax(0, 1fr); height: 100dvh }
main { display: grid; grid-template: minmax(0, 1fr) / minmax(0, 1fr) clamp(35rem, 44vw, 46rem) }

.top-bar {
  display: flex;
  flex-wrap: wrap;
  gap: 0.5rem 0.9rem;
  align-items: center;
  padding: 0.55rem 1rem;
  border-bottom: 1px solid var(--border);
}

h1 { display: flex; gap: 0.5rem; align-items: center; margin: 0; font-size: 1.05rem }
h1 svg { color: var(--primary-text) }
#file-name { color: var(--muted-foreground); overflow-wrap: anywhere }

@media (width < 60rem) {
  .app { height: auto }
  main { display: block }
}
