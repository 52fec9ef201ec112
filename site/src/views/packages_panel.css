.name, .same-as { overflow-wrap: anywhere }
.same-as { display: block; color: var(--muted-foreground) }
input[inputmode] { width: 4.4rem; min-height: 1.8rem; padding: 0.15rem 0.4rem; text-align: end }
input:invalid { border-color: var(--destructive); outline-color: var(--destructive) }
.buttons { display: inline-flex }
.buttons button { margin: 0 }
h2 { overflow-wrap: anywhere }
.sources { display: inline-grid; gap: 0.15rem; justify-items: start }

.sources .badge {
  width: max-content;
  max-width: 5.2rem;
  padding-block: 0.15rem;
  line-height: 1.25;
  white-space: normal;
  overflow-wrap: anywhere;
}

section :global(#refusals) { position: sticky; bottom: 0; z-index: 2; background: var(--background) }
