.highlights {
  display: grid;
  grid-template-columns: repeat(auto-fit, minmax(10rem, 1fr));
  gap: 0.75rem 1.25rem;
  margin: 0;
}

.highlights div {
  display: block;
  padding: 0.8rem clamp(0.75rem, 2vw, 1.25rem);
  border: 1px solid var(--border);
  border-radius: 0.75rem;
  background: var(--background);
}

dt { color: var(--muted-foreground); font-size: 0.8rem; font-weight: 400 }

dd {
  margin: 0;
  font: 600 clamp(1.2rem, 2.4vw, 1.7rem) var(--font-heading);
  font-variant-numeric: lining-nums;
}

.footnotes { display: grid; gap: 0.25rem }
