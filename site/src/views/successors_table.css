.answer { display: flex; gap: 0.25rem; align-items: center; min-width: 0 }
