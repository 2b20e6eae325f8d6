.choices {
  display: grid;
  grid-template-columns: repeat(auto-fit, minmax(min(19rem, 100%), 1fr));
  gap: 1rem;
}

.choice {
  display: flex;
  flex-direction: column;
  gap: 0.5rem;
  align-items: stretch;
  width: auto;
  margin: 0;
  padding: 1.1rem 1.25rem;
  border: 1px solid var(--border);
  border-radius: 0.75rem;
  background: var(--background);
  font-weight: 400;
  cursor: pointer;
}

.choice:hover { border-color: var(--input) }
.choice:has(:checked) { border-color: var(--ring); box-shadow: 0 0 0 1px var(--ring) }

.title { display: flex; gap: 0.5rem; align-items: center; font-size: 1rem }
.badge { margin-left: auto }

.bars {
  display: grid;
  grid-template-columns: auto 1fr auto;
  gap: 0.3rem 0.75rem;
  align-items: center;
  margin-top: auto;
  padding: 0.4rem 0;
}

.bars .amount { text-align: right }
.track { height: 0.5rem; overflow: hidden; border-radius: 0.25rem; background: var(--secondary) }
.track span { display: block; height: 100%; background: var(--input) }
.choice:has(:checked) .track span { background: var(--ring) }
