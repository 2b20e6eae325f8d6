/* A firm may leave many missing for good, and they mustn't push its chart out of sight. */
.rows {
  max-height: 16rem;
  padding: 0 1rem;
  overflow-y: auto;
  border-radius: 0.5rem;
  background: var(--background);
}
