.app { display: flex; flex-direction: column; min-height: 100dvh }

main {
  display: flex;
  flex: 1;
  flex-direction: column;
  gap: 1.25rem;
  padding: 1.75rem var(--page-margin) 0;
  outline: none;
}
