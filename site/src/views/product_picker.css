/* The dialog may be drawn inside a table's cell, whose styles it would inherit. */
.stack { --gap: 0.7rem; text-align: start; white-space: normal }
.stack :global([role=listbox]) { max-height: 17rem; overflow: auto }
