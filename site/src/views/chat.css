.chat { display: grid; gap: 1rem; padding: 0 1rem 1rem }
ol { display: grid; gap: 0.6rem; margin: 0; padding: 0; list-style: none; outline: none }
li { display: flex; align-items: start; gap: 0.15rem; margin: 0 }
form { display: grid; flex: 1; gap: 0.5rem; max-width: none }
footer { justify-content: end; margin: 0; padding: 0; border: 0 }

.bubble {
  padding: 0.6rem 0.85rem;
  border-radius: 1.1rem 1.1rem 1.1rem 0.25rem;
  background: var(--secondary);
  line-height: 1.7;
  white-space: pre-wrap;
  overflow-wrap: anywhere;
}

.buttons { display: grid }
.buttons button { color: var(--muted-foreground) }

@media (hover: hover) {
  li:not(:hover, :focus-within) .buttons { opacity: 0.35 }
}

mark { padding: 0.1em 0.2em; border-radius: 0.3em; background: none; color: inherit; box-decoration-break: clone }
.stands { background: light-dark(#c6ebcf, #1d4a2e) }
.correction { background: light-dark(#cfe0fd, #243f6d) }
.unclear { background: var(--marker) }
.superseded { color: var(--muted-foreground); text-decoration: line-through }
.note { text-decoration: underline dotted; text-underline-offset: 0.2em }
.superseded, .note { padding-inline: 0 }
.lit { outline: 2px solid var(--foreground) }
.legend { display: flex; flex-wrap: wrap; gap: 0.4rem; font-size: 0.8rem }
