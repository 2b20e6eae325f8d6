header {
  display: flex;
  gap: 0.35rem;
  align-items: center;
  padding: 0.6rem var(--page-margin);
  background: #12352b;
  color: #f3f0e4;
}

.name {
  display: flex;
  gap: 0.5rem;
  align-items: center;
  margin-right: 0.75rem;
  font: 600 1.25rem var(--font-heading);
  white-space: nowrap;
}

input {
  width: 17rem;
  min-width: 0;
  margin-right: auto;
  border-color: #ffffff40;
  background: #ffffff12;
  color: inherit;
}

input::placeholder { color: #b9c9c1 }

button { flex: none; color: inherit }
button:hover:enabled, button[aria-current] { background: #ffffff20 }
button:disabled { background: none; opacity: 0.35 }
:focus-visible { outline-color: #f3f0e4 }
