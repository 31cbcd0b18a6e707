.stray {
  display: flex;
  align-items: center;
  justify-content: space-between;
  gap: 1rem;
  padding: 0.6rem 0.9rem;
  border-radius: var(--radius);
  background: var(--destructive-soft);
  color: var(--destructive);
}
