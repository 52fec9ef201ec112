small { display: block; color: var(--muted-foreground); overflow-wrap: anywhere }
