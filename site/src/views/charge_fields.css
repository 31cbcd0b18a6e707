.weight, form { display: flex; flex-flow: row wrap; align-items: center; gap: 0.4rem; margin: 0.3rem 0 0 }
.weight :global(label) { display: flex; align-items: center; gap: 0.5rem; width: auto; white-space: nowrap }
.weight :global(input), input { width: 5.5rem }
select { width: auto }
p { font-size: 0.9rem }
