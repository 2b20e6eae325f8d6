.field { --code-min-height: 23rem; --code-max-height: 23rem }
