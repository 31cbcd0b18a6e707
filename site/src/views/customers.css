.people { display: flex; flex-wrap: wrap; align-items: center; gap: 0.5rem }
.people :global([role=tablist]) { flex-wrap: wrap; gap: 0.5rem; border: 0; box-shadow: none; overflow: visible }

.people :global([role=tab]) {
  height: auto;
  margin: 0;
  padding: 0.3rem 1rem 0.3rem 0.35rem;
  border: 2px solid var(--border);
  border-radius: 2rem;
  background: var(--card);
  box-shadow: none;
  font-weight: 600;
}

.people :global([role=tab][aria-selected=true]) { border-color: var(--primary-text) }

.desk { display: grid; grid-template-columns: 25rem minmax(0, 1fr); align-items: start; gap: 1.25rem }
header { display: flex; align-items: center; justify-content: space-between; gap: 1rem; min-height: 3.5rem; padding: 0.5rem 1rem }
header h2 { font-size: 1.3rem; overflow-wrap: anywhere }

@media (width < 64rem) {
  .desk { grid-template-columns: minmax(0, 1fr) }
}
