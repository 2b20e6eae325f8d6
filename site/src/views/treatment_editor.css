.editor { display: grid; gap: 0.5rem; justify-items: start }

.share { display: flex; gap: 0.5rem; width: 100% }
.share :global(.category-picker) { flex: 1; width: 0 }
.input { flex: none; width: 6rem }
.input input { width: 100%; text-align: right }
