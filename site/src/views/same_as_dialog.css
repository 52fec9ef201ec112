h2, .offer { overflow-wrap: anywhere }
small { color: var(--muted-foreground) }
footer { text-align: end }
.offer { display: grid }
.offer b { font-weight: 500 }

/* The list keeps its height, so that the field doesn't move while it's typed in. */
.stack :global([role=listbox]) {
  grid-auto-rows: max-content;
  align-content: start;
  height: min(18rem, 45vh);
  overflow-y: auto;
}
