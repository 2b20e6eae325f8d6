footer {
  position: sticky;
  bottom: 0;
  z-index: 5;
  display: flex;
  flex-wrap: wrap;
  gap: 0.5rem 1.5rem;
  align-items: center;
  justify-content: space-between;
  margin-top: auto;
  padding: 0.65rem 1.25rem;
  border: 1px solid var(--border);
  border-bottom: 0;
  border-radius: 0.75rem 0.75rem 0 0;
  background: var(--popover);
  box-shadow: 0 4px 24px #0002;
}

.totals, dl { display: flex; gap: 1.75rem; align-items: center; margin: 0 }
dl div { display: block }
dt { color: var(--muted-foreground); font-size: 0.75rem; font-weight: 400 }
dd { margin: 0; font-weight: 600 }

.verdict {
  display: flex;
  gap: 0.4rem;
  align-items: center;
  margin: 0;
  padding: 0.35rem 0.75rem;
  border-radius: 1rem;
  background: var(--success-soft);
  color: var(--success);
  font-weight: 600;
}

.uneven { background: var(--destructive-soft); color: var(--destructive) }

@media (width < 56rem) {
  footer { justify-content: center; padding: 0.5rem }
  dl { display: none }
}
