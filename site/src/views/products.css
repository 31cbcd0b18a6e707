.floor { display: grid; grid-template-columns: minmax(0, 1fr) 18rem; align-items: start; gap: 1.25rem }
.panel { padding: 1rem }
.route { display: grid; gap: 0.6rem }
small { font-weight: 400 }
button.icon { margin-inline: 0 }

@media (width < 64rem) {
  .floor { grid-template-columns: minmax(0, 1fr) }
}
