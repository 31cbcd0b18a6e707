.cards { display: grid; grid-template-columns: repeat(auto-fill, minmax(min(25rem, 100%), 1fr)); align-items: start; gap: 1.25rem }
.panel:not(.empty), .printout { display: grid; grid-template-columns: minmax(0, 1fr); align-content: start; gap: 0.8rem }
.panel:not(.empty) { padding: 1rem }

.fields { display: grid; grid-template-columns: repeat(3, minmax(0, 1fr)); align-items: end; gap: 0.6rem }

.top { display: grid; grid-template-columns: repeat(auto-fit, minmax(min(25rem, 100%), 1fr)); gap: 1.25rem }
.figures { display: flex; flex-wrap: wrap; gap: 0.5rem 2rem; margin: 0 }
.figures dd { margin: 0; font-size: 1.3rem; font-weight: 700; overflow-wrap: anywhere }
.check { display: grid; grid-template-columns: repeat(2, minmax(0, 9rem)) minmax(0, 1fr); align-items: end; gap: 0.6rem 1rem }
.verdict { padding-bottom: 0.4rem; font-weight: 600; overflow-wrap: anywhere }
.notice { display: flex; flex-wrap: wrap; align-items: center; gap: 0.4rem 1rem; overflow-wrap: anywhere }

@media (width < 75rem) {
  .check { grid-template-columns: repeat(2, minmax(0, 1fr)) }
  .verdict { grid-column: 1 / -1; padding-bottom: 0 }
}

header { display: flex; flex-wrap: wrap; align-items: center; gap: 0.5rem }
header h3 { flex: auto; font-size: 1.5rem; overflow-wrap: anywhere }

footer { display: flex; flex-wrap: wrap; align-items: center; justify-content: space-between; gap: 0.5rem }
footer label { width: auto; margin: 0; padding-block: 0.4rem }
footer input { width: 1.35rem; height: 1.35rem; margin: 0 }

@media print {
  .bill { break-inside: avoid }
}
