.bags { display: grid; grid-template-columns: repeat(auto-fill, minmax(min(21rem, 100%), 1fr)); align-items: start; gap: 1.5rem }

/* The mask cuts the zigzag along the top, and the gradient shades the folded sides. */
.bag {
  margin: 0;
  padding: 1.6rem 1.1rem 1.3rem;
  border-radius: 0 0 6px 6px;
  background:
    linear-gradient(90deg, #0000001c, transparent 9% 91%, #0000001c),
    light-dark(#dcb985, #5e482b);
  mask: conic-gradient(from 135deg at top, black 90deg, transparent 0) 50% / 16px 100%;
  break-inside: avoid;
}

header { display: flex; align-items: center; gap: 0.6rem; margin-bottom: 0.9rem }
h3 { flex: 1; font-size: 1.6rem; overflow-wrap: anywhere }
.stamp { padding: 0.1rem 0.6rem; border: 3px double; border-radius: 0.3rem; font-weight: 800; letter-spacing: 0.08em; rotate: -6deg }

.slip { display: grid; gap: 0.7rem; padding: 1rem; border-radius: 4px; background: var(--card); box-shadow: 0 1px 4px #0003 }
label { display: grid; grid-template-columns: auto minmax(0, 1fr) auto; align-items: center; gap: 0.05rem 0.6rem; width: auto; margin: 0; cursor: pointer }
input { width: 1.2rem; height: 1.2rem; margin: 0 }
.name { font-weight: 600 }
.total { grid-area: 1 / 3; color: var(--primary-text) }
.words { display: grid; grid-column: 2 / -1; justify-items: start; font-size: 0.88rem; font-weight: 400 }
.packed > :not(input) { opacity: 0.55 }
.packed .name { text-decoration: line-through }

.extra { display: grid; gap: 0.2rem; padding-top: 0.7rem; border-top: 1px dashed var(--input) }
h4 { margin: 0; font-size: 0.85rem }

@media print {
  .bag { border: 1px solid; background: none; mask: none }
  .slip { padding: 0; box-shadow: none }
}
