.screen { max-width: 62rem; margin-inline: auto; outline: none }
header { display: flex; flex-wrap: wrap; align-items: center; gap: 0.6rem; padding: 0.8rem 1rem }
h3 { flex: 1 }
ol { margin: 0; padding: 0; list-style: none }

li {
  display: grid;
  grid-template-columns: 15rem minmax(0, 1fr);
  gap: 0.75rem 1.5rem;
  margin: 0;
  padding: 1rem;
  border-top: 1px solid var(--border);
}

.said, .asked { display: grid; align-content: start; justify-items: start; gap: 0.6rem }
.question { padding: 0.55rem 0.9rem; border-radius: 1.1rem 1.1rem 0.25rem; background: var(--selected); overflow-wrap: anywhere }
.answers, form { display: flex; flex-flow: row wrap; align-items: center; gap: 0.4rem; margin: 0 }
input[inputmode] { width: 6.5rem }
form:has(.removable) { display: contents }
.removable { display: flex; flex: 1 1 100%; flex-wrap: wrap; gap: 0.5rem 1.25rem; margin-bottom: 0.4rem }
.removable label { width: auto; margin: 0 }

@media (width < 44rem) {
  li { grid-template-columns: minmax(0, 1fr) }
}
