#collisions { --mark: var(--colliding) }
#repeats { --mark: var(--repeated) }

ul {
  display: grid;
  grid-template-columns: repeat(auto-fill, minmax(11rem, 1fr));
  gap: 0.4rem;
  max-height: 16rem;
  margin: 0;
  padding: 0;
  overflow-y: auto;
  list-style: none;
}

ul:not(:has(li)) { display: none }
li { margin: 0 }

button {
  display: grid;
  gap: 0;
  justify-content: start;
  width: 100%;
  padding: 0.35rem 0.5rem;
  border-left: 3px solid var(--mark);
  border-radius: 3px;
  outline-offset: -2px;
  background: var(--muted);
  text-align: start;
  overflow-wrap: anywhere;
}

button:hover { background: var(--accent) }
small { color: var(--muted-foreground); font-size: 0.75rem }
