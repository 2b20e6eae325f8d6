.field { --code-min-height: 23rem; --code-max-height: 23rem }

@media (width < 56rem) {
  .field { --code-min-height: 7rem }
}
