.screen { max-width: 48rem; margin-inline: auto; gap: 1rem }
progress { width: 100%; margin: 0 }
ol, ul, li { margin: 0; padding: 0; list-style: none }

.pending {
  display: flex;
  align-items: center;
  justify-content: space-between;
  gap: 1rem;
  padding: 0.6rem 0.9rem;
  border-radius: var(--radius);
  background: color-mix(in srgb, var(--marker) 45%, transparent);
}

.notes { display: grid; gap: 0.75rem; padding: 0.8rem 1rem }
.notes section { display: grid; grid-template-columns: auto minmax(0, 1fr); align-items: center; gap: 0.2rem 0.7rem; break-inside: avoid }
.notes h4 { margin: 0; font-size: 0.95rem }
.notes q { grid-column: 2 }
.note { padding: 0.05em 0.35em; border-radius: 0.3em; background: color-mix(in srgb, var(--marker) 60%, transparent); box-decoration-break: clone }

/* The aisles are drawn as stations on a line, which fills in as they're passed. */
.aisle { --track: var(--input); position: relative; padding: 0 0 1.4rem 1.75rem }
.passed { --track: var(--primary-text) }
.aisle::before, .aisle::after { content: ""; position: absolute }
.aisle::before { inset: 1rem auto -0.5rem 7px; border-left: 2px dotted var(--track) }
.aisle:last-child::before { bottom: 1.4rem }
.aisle::after { inset: 0.45rem auto auto 0; width: 16px; height: 16px; border: 2px solid var(--track); border-radius: 50%; background: var(--paper) }
.passed::before { border-left-style: solid }
.passed::after { background: var(--track) }

h3 {
  width: fit-content;
  margin-bottom: 0.5rem;
  padding: 0.25rem 0.8rem;
  border-radius: 0.4rem;
  background: var(--awning);
  color: var(--cream);
  font-size: 1.1rem;
  break-after: avoid;
}

.stop { display: grid; grid-template-columns: minmax(0, 1fr) auto; align-items: end; padding: 0 0.4rem 0.6rem 1rem; break-inside: avoid }
.stop + .stop { border-top: 1px solid var(--border) }
.stop label { display: flex; flex-wrap: wrap; grid-column: 1 / -1; align-items: center; gap: 0.2rem 0.7rem; width: auto; margin: 0; padding: 0.75rem 0.6rem 0.4rem 0; font-size: 1.05rem; cursor: pointer }
.stop input { width: 1.35rem; height: 1.35rem; margin: 0 }
.stop button { color: var(--muted-foreground) }
.name { flex: 1; font-weight: 600 }
.total { color: var(--primary-text) }
.picked .name { text-decoration: line-through }
.picked :is(.name, .total, .shares) { opacity: 0.55 }
.stop button:disabled { visibility: hidden }

.shares { display: grid; align-self: center; gap: 0.3rem; font-size: 0.9rem }
.shares p { display: flex; gap: 0.7rem }
.share { font-weight: 600 }
.finish { display: flex; align-items: center; gap: 0.6rem; color: var(--primary-text); font: bold 1.3rem var(--font-heading) }

@media print {
  h3 { padding-inline: 0; background: none; color: inherit }
  .note { font-weight: 600 }
}
