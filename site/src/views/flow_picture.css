.ends { display: flex; justify-content: space-between; margin-bottom: 0.5rem; font-size: 0.8rem }
.scroller { overflow-x: auto }

svg { width: 100%; min-width: 34rem; height: auto }
text { dominant-baseline: central; fill: var(--muted-foreground); font-size: 12px }
.open text, .target:hover text { fill: var(--foreground); font-weight: 600 }

.account text { text-anchor: end }
.account rect { fill: var(--input) }
.account.open rect { fill: var(--foreground) }

.target { fill: var(--section); cursor: pointer; outline: none }
.target:focus-visible text { fill: var(--primary-text); text-decoration: underline }
path { opacity: 0.3; transition: opacity 150ms }
.target:hover path { opacity: 0.55 }
.target.open path { opacity: 0.85 }
