.choices { grid-auto-flow: row; grid-template-columns: repeat(auto-fit, minmax(6.5rem, 1fr)) }
.choice .title { flex-wrap: nowrap; gap: 0.25rem; white-space: nowrap }
.best { background: var(--success-soft) }
.best b { color: var(--success) }
