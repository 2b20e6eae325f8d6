.range { display: grid; grid-template-columns: repeat(2, minmax(0, 1fr)); gap: 1rem }
.keywords { display: grid; gap: 0.35rem }
select { width: auto }
