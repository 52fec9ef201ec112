.fact { display: grid; grid-template-columns: auto minmax(0, 1fr) }
.fact small { grid-column: 1 / -1 }
details { margin: 0; padding: 0; border: 0; color: var(--muted-foreground); font-size: 0.8rem }

.rating { display: inline-flex; color: var(--destructive) }
.rating-unknown { color: var(--muted-foreground) }
.rating-fine { color: var(--success) }
.rating-doubtful { color: var(--warning) }
