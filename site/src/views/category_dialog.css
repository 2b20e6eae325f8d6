.fields { display: grid; grid-template-columns: minmax(0, 1fr) minmax(0, 2fr); gap: 1rem }
p { min-height: 1lh; margin: 0 }
