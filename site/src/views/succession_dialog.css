.rows { --rows-height: 50dvh; display: grid; grid-template-columns: minmax(0, 1fr); gap: 0.5rem }
