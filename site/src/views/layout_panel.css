.pair {
  display: grid;
  grid-template-columns: repeat(2, minmax(0, 1fr));
  gap: 1rem;
  align-items: center;
}

ul { max-height: 19rem; margin: 0 -0.25rem; padding: 0 0.25rem; overflow-y: auto }
li { padding: 0.7rem 0; border-top: 1px solid var(--border) }
strong, small { display: block; overflow: hidden; text-overflow: ellipsis; white-space: nowrap }
select { width: 100% }
