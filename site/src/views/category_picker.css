.category-picker { width: 15rem; min-width: 0; max-width: 100% }

/* The field empties for typing when it has the focus, and its choice stays as the placeholder. */
.chosen::placeholder { color: var(--foreground) }

.section {
  padding: 0.5rem 0.5rem 0.2rem;
  color: var(--muted-foreground);
  font-size: 0.7rem;
  font-weight: 600;
  letter-spacing: 0.06em;
  text-transform: uppercase;
}

.option { white-space: normal; overflow-wrap: anywhere }
.code { display: inline-block; min-width: 2.2rem; font: 0.75rem var(--font-ledger) }
