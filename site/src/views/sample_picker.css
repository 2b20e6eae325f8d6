.samples { display: grid; gap: 0.6rem }

button {
  display: flex;
  gap: 1rem;
  align-items: center;
  justify-content: space-between;
  padding: 0.9rem 1rem;
  border: 1px solid var(--border);
  border-radius: 0.5rem;
  background: var(--paper);
  text-align: start;
}

button:hover { border-color: var(--ring); background: var(--selected) }
button span { display: grid; gap: 0.15rem }

ul {
  display: grid;
  gap: 0.5rem;
  margin: auto 0 0;
  padding: 1rem 0 0;
  border-top: 3px double var(--border);
  list-style: none;
}

li { display: flex; gap: 0.5rem; align-items: center; color: var(--success) }
li span { color: var(--muted-foreground) }
