label { margin: 0 }
.refusal { grid-column: 1 / -1; order: 1; font-size: 0.9rem; overflow-wrap: anywhere }
