textarea {
  width: 100%;
  height: 14rem;
  font: 0.85rem/1.5 var(--font-ledger);
  white-space: pre;
}

.problems { max-height: 10rem; margin: 0.5rem 0 0; overflow-y: auto }
