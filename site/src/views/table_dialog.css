.field { --code-min-height: 14rem; --code-max-height: 14rem }
.problems { max-height: 10rem; margin: 0.5rem 0 0; overflow-y: auto }
