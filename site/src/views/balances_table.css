button {
  display: inline-flex;
  gap: 0.4rem;
  align-items: center;
  text-align: start;
  white-space: normal;
}

.code { flex: none; min-width: 2.4rem; font: 0.75rem var(--font-ledger) }

/* An accountant rules a total once above and twice below. */
.balances :global(tr:has(.total) td) {
  border-top: 1px solid;
  border-bottom: 3px double;
  font-weight: 700;
}
