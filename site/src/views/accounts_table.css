.portions { display: grid; gap: 0.2rem; justify-items: start }
