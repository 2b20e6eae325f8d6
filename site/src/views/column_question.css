.answer { margin: 0; overflow-wrap: anywhere }

.offers {
  display: grid;
  grid-template-columns: repeat(auto-fill, minmax(min(14rem, 100%), 1fr));
  gap: 0.5rem;
  margin: 0.25rem 0;
}

.offer {
  display: flex;
  flex-direction: column;
  gap: 0.2rem;
  align-items: stretch;
  width: auto;
  margin: 0;
  padding: 0.65rem 1rem;
  border-radius: 0.5rem;
  background: var(--background);
  font-weight: 400;
  overflow-wrap: anywhere;
  cursor: pointer;
}

.offer:has(:checked) { box-shadow: 0 0 0 2px var(--ring) }
.title { display: flex; gap: 0.5rem; align-items: center }
