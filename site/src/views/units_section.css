.rating { display: inline-flex; color: var(--destructive) }
.rating-unknown { color: var(--muted-foreground) }
.rating-fine { color: var(--success) }
.rating-doubtful { color: var(--warning) }
