@import "stet/look";

@palette { color: #26704b; gray: warm }

:root {
  --radius: 10px;
  --font-size: 15px;
  --font-heading: "Iowan Old Style", "Palatino Linotype", Palatino, Georgia, "Liberation Serif", serif;
  --paper: light-dark(#f8f4ea, #161512);
  --background: var(--card);
  --awning: #1f5139;
  --cream: #fbf3dc;
  --marker: light-dark(#ffe27a, #6b5510);
}

html, body { background: var(--paper) }
h1, h2, h3, p { margin: 0 }
h2, h3 { font-family: var(--font-heading) }
h2 { font-size: 1.7rem }
h3 { font-size: 1.25rem }

/* A customer's own words look the same wherever they're quoted. */
q { font-family: var(--font-heading); font-size: 1.06em; font-style: italic; overflow-wrap: anywhere }

.panel {
  margin: 0;
  border: 1px solid var(--border);
  border-radius: 14px;
  background: var(--card);
  overflow: clip;
}

.screen { display: grid; grid-template-columns: minmax(0, 1fr); gap: 1.25rem }
.screen-title { display: flex; flex-wrap: wrap; align-items: center; gap: 0.5rem }
.screen-title hgroup { flex: 1 1 18rem }

@media print {
  body { background: none }
  .no-print { display: none !important }
}

@media (width < 60rem) {
  .toasts { --toasts-inset: auto 1rem 5rem auto }
}
