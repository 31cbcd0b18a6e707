.lines :global(:is(td, th)) { vertical-align: top }
.item { display: grid; justify-items: start; gap: 0.1rem; padding-block: 0.2rem; font-weight: 400; overflow-wrap: anywhere }
.cost { display: block; padding-block: 0.2rem; white-space: normal; overflow-wrap: anywhere }

.waiting { display: grid; gap: 0.2rem }
h4 { margin: 0; font-size: 0.85rem }

.sums { display: grid; gap: 0.2rem; margin: 0; padding-top: 0.7rem; border-top: 1px dashed var(--input); font-variant-numeric: tabular-nums; break-inside: avoid }
.sums div { display: flex; justify-content: space-between; gap: 1rem }
.sums :is(dt, dd) { margin: 0; color: inherit; font: inherit }
.sums dd { text-align: end; overflow-wrap: anywhere }
.total { font-size: 1.2rem; font-weight: 700 }
.reasons { margin: 0; padding-inline-start: 1.2rem; font-size: 0.9rem }
.reasons li { margin: 0 }

.standing { padding: 0.6rem 0.9rem; border-radius: var(--radius); background: var(--selected); font-weight: 600 }
.changed-since { background: color-mix(in srgb, var(--marker) 45%, transparent) }
