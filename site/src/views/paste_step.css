.sides { display: grid; grid-template-columns: minmax(0, 3fr) minmax(0, 2fr); gap: 1.25rem }

@media (width < 56rem) {
  .sides { grid-template-columns: minmax(0, 1fr) }
}
