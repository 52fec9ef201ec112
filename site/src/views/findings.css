nav {
  display: grid;
  grid-template-columns: repeat(auto-fit, minmax(8.5rem, 1fr));
  border-bottom: 1px solid var(--border);
  background: var(--sidebar);
}

button {
  display: grid;
  gap: 0;
  justify-content: start;
  padding: 0.55rem 0 0.55rem 1.1rem;
  border-radius: 0;
  outline-offset: -2px;
  text-align: start;
}

button:hover { background: var(--accent) }
small { color: var(--muted-foreground) }
b { font-size: 1.05rem; line-height: 1.3 }
