aside.panel {
  align-self: start;
  position: sticky;
  top: 1rem;
  gap: 0.5rem;
  max-height: calc(100dvh - 7rem);
  border-top: 4px solid var(--section);
}

h2 { overflow-wrap: anywhere }
.figure { font-size: 1.15rem }
p { margin: 0 }

ol { margin: 0; padding: 0; overflow-y: auto }

li {
  display: grid;
  gap: 0.25rem;
  margin: 0;
  padding: 0.75rem 0;
  border-top: 1px solid var(--border);
}

.ends { display: flex; gap: 1rem; justify-content: space-between }

.source {
  display: grid;
  grid-template-columns: max-content 1fr;
  gap: 0.75rem;
  padding: 0.3rem 0.6rem;
  border-radius: 0.35rem;
  background: var(--secondary);
}
