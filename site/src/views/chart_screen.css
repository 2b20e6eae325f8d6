/* A firm may leave many missing for good, and they mustn't push its chart out of sight. */
.rows {
  --rows-height: 16rem;
  padding: 0 1rem;
  border-radius: 0.5rem;
  background: var(--background);
}
