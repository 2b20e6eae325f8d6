.rival {
  display: grid;
  gap: 0;
  justify-content: start;
  min-width: 12rem;
  height: auto;
  padding: 0.35rem 0.75rem;
  text-align: start;
  white-space: normal;
}

@media (width < 44rem) {
  .row, .rival, .row :global(.category-picker) { flex: 1 1 14rem }
}
