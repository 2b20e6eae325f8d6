.imbalance {
  display: flex;
  gap: 0.75rem;
  padding: 1rem 1.25rem;
  border: 1px solid var(--destructive);
  border-radius: 0.75rem;
  background: var(--destructive-soft);
  color: var(--destructive);
}

.imbalance :global(svg) { flex: none; margin-top: 0.15rem }

p, ul { margin: 0.25rem 0 0; color: var(--foreground) }
ul { padding-left: 1.1rem }
