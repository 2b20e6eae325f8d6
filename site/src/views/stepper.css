nav {
  display: grid;
  grid-auto-columns: minmax(0, 1fr);
  grid-auto-flow: column;
  padding: 0 var(--page-margin);
  border-bottom: 1px solid var(--border);
  background: var(--background);
}

button {
  display: flex;
  gap: 0.7rem;
  align-items: center;
  justify-content: start;
  padding: 0.75rem 0.25rem;
  border-bottom: 3px solid transparent;
  border-radius: 0;
  text-align: start;
}

button:disabled { opacity: 0.65 }
button[aria-current] { border-color: var(--ring) }

.dot {
  display: grid;
  flex: none;
  place-items: center;
  width: 1.9rem;
  height: 1.9rem;
  border: 1px solid var(--input);
  border-radius: 50%;
  font-weight: 600;
}

.done .dot { border-color: transparent; background: var(--success-soft); color: var(--success) }

[aria-current] .dot {
  border-color: transparent;
  background: var(--primary);
  color: var(--primary-foreground);
}

.words { display: grid }
small { overflow: hidden; text-overflow: ellipsis; white-space: nowrap }

@media (width < 44rem) {
  button { gap: 0.35rem }
  .dot { width: 1.5rem; height: 1.5rem }
  small { display: none }
}
