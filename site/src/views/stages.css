.stages { margin-bottom: -1px }
.stages :global(tr.lit) { --row-background: var(--selected) }
.stages :global(:is(td, th):first-child) { padding-inline-start: 1rem }

.cell { display: grid; justify-items: start; gap: 0.1rem; padding-block: 0.25rem; font-weight: 400 }
small, del { color: var(--muted-foreground) }
.bought { color: var(--primary-text) }
