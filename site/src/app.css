.awning {
  position: relative;
  display: flex;
  align-items: center;
  gap: 1.5rem;
  padding: 0.7rem max(1rem, 50% - 41rem);
  background: var(--awning);
  color: var(--cream);
}

/* This draws the scalloped edge. */
.awning::after {
  content: "";
  position: absolute;
  inset: 100% 0 auto;
  height: 11px;
  background:
    radial-gradient(16px 10px at 16px 0, var(--awning) 96%, transparent) 0 0 / 64px 100%,
    radial-gradient(16px 10px at 48px 0, #dfc48c 96%, transparent) 0 0 / 64px 100%;
}

h1 { display: flex; align-items: center; gap: 0.5rem; font-size: 1.6rem; color: inherit }

.tools { display: flex; margin-inline-start: auto }
.tools > :global(button) { color: inherit; background: none }
.tools > :global(button:hover) { background: #ffffff22 }
.tools > :global(button:disabled) { opacity: 0.35 }

main { max-width: 84rem; margin-inline: auto; padding: 2rem 1rem 6rem }
