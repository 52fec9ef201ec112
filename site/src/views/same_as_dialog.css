h2, .offer { overflow-wrap: anywhere }
small { color: var(--muted-foreground) }
.offer { display: grid }
.offer b { font-weight: 500 }
