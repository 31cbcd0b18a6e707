.awning {
  position: sticky;
  top: 0;
  z-index: 10;
  display: flex;
  align-items: center;
  gap: 1.5rem;
  padding: 0.7rem max(1rem, 50% - 41rem);
  background: var(--awning);
  color: var(--cream);
}

/* This draws the scalloped edge. */
.awning::after {
  content: "";
  position: absolute;
  inset: 100% 0 auto;
  height: 11px;
  background:
    radial-gradient(16px 10px at 16px 0, var(--awning) 96%, transparent) 0 0 / 64px 100%,
    radial-gradient(16px 10px at 48px 0, #dfc48c 96%, transparent) 0 0 / 64px 100%;
}

h1 { display: flex; align-items: center; gap: 0.5rem; font-size: 1.6rem; color: inherit }

.tools { display: flex; margin-inline-start: auto }
.tools > :global(button) { color: inherit; background: none }
.tools > :global(button:hover) { background: #ffffff22 }
.tools > :global(button:disabled) { opacity: 0.35 }

main { max-width: 84rem; margin-inline: auto; padding: 2rem 1rem 6rem }

.screens { gap: 0.25rem; border: 0; box-shadow: none; overflow: visible }

.screens :global([role=tab]) {
  position: relative;
  height: auto;
  margin: 0;
  padding: 0.5rem 0.9rem;
  border: 0;
  border-radius: 2rem;
  box-shadow: none;
  color: var(--cream);
}

.screens :global([role=tab]:hover) { background: #ffffff22 }
.screens :global([role=tab][aria-selected=true]) { background: var(--cream); color: var(--awning) }
.screens :global(:focus-visible), .tools > :global(:focus-visible) { outline: 2px solid #ffd75e; outline-offset: 1px }

.count { min-width: 1.3rem; padding-inline: 0.3rem; border-radius: 1rem; background: #ffd75e; color: #3a2c00; font-size: 0.8rem; font-weight: 700; line-height: 1.3rem }

/* On a phone, the tabs go where a thumb can reach them. */
@media (width < 60rem) {
  .screens { position: fixed; inset: auto 0 0; gap: 0; padding: 0.4rem; background: var(--awning) }
  .screens :global([role=tab]) { flex: auto; flex-direction: column; gap: 0.15rem; padding: 0.45rem 0; border-radius: 0.7rem; font-size: 0.75rem }
  .screens :global(svg) { width: 1.25rem; height: 1.25rem }
  .count { position: absolute; inset: 0 0.3rem auto auto }
}
