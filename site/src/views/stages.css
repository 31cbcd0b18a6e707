.stages { margin: 0 0.4rem -1px }
.stages :global(tr.lit) { --row-background: var(--selected) }

.cell { display: grid; justify-items: start; gap: 0.1rem; padding-block: 0.25rem; font-weight: 400 }
small, del { color: var(--muted-foreground) }
.bought { color: var(--primary-text) }
.leftover { display: flex; flex-wrap: wrap; justify-content: space-between; gap: 0.5rem; padding: 0.8rem 1rem; border-top: 1px solid var(--border) }
