h2, .offer { overflow-wrap: anywhere }
small { color: var(--muted-foreground) }
.offer { display: grid }
.offer b { font-weight: 500 }

/* The list keeps its height, so that the field doesn't move while it's typed in. */
.stack :global([role=listbox]) { height: min(18rem, 45vh); overflow-y: auto }
