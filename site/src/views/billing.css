.cards { display: grid; grid-template-columns: repeat(auto-fill, minmax(min(25rem, 100%), 1fr)); align-items: start; gap: 1.25rem }
.panel:not(.empty) { display: grid; grid-template-columns: minmax(0, 1fr); align-content: start; gap: 0.8rem; padding: 1rem }

.fields { display: grid; grid-template-columns: repeat(3, minmax(0, 1fr)); align-items: end; gap: 0.6rem }

header { display: flex; align-items: center; gap: 0.5rem }
header h3 { flex: 1; font-size: 1.5rem; overflow-wrap: anywhere }

footer { display: flex; flex-wrap: wrap; align-items: center; justify-content: space-between; gap: 0.5rem }
footer label { width: auto; margin: 0; padding-block: 0.4rem }
footer input { width: 1.35rem; height: 1.35rem; margin: 0 }
