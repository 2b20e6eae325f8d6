@import "stet/look";

@palette { color: #1d6a52; gray: warm }

:root {
  --font-heading: "Iowan Old Style", "Palatino Linotype", Palatino, Georgia, "Liberation Serif", serif;
  --font-ledger: ui-monospace, "SF Mono", Menlo, Consolas, "Liberation Mono", monospace;
  --paper: light-dark(#f7f5ef, #161715);
  --page-margin: max(1rem, (100% - 76rem) / 2);

  /* The bar along the bottom mustn't cover a control that has just been given the focus. */
  scroll-padding-bottom: 8rem;
}

body { background: var(--paper) }

h1 { font-size: clamp(1.5rem, 4vw, 2rem); letter-spacing: -0.01em }
h2 { margin: 0; font: 600 1.3rem var(--font-heading) }

.amount { font-variant-numeric: tabular-nums; white-space: nowrap }

/* A client's own line, quoted as it was pasted. */
.quoted {
  font: 0.8rem/1.5 var(--font-ledger);
  white-space: pre-wrap;
  overflow-wrap: anywhere;
  tab-size: 3;
}

.panel {
  display: flex;
  flex-direction: column;
  gap: 1rem;
  min-width: 0;
  padding: clamp(0.75rem, 2vw, 1.25rem);
  border: 1px solid var(--border);
  border-radius: 0.75rem;
  background: var(--background);
}

.panel > header {
  display: flex;
  flex-wrap: wrap;
  gap: 0.5rem 1rem;
  align-items: center;
  justify-content: space-between;
}

/* A panel of questions that only the accountant can answer. */
.panel.attention {
  gap: 0.5rem;
  border-color: var(--warning-mark);
  background: var(--warning-soft);
  outline: none;
}

.questions { display: grid; gap: 0.5rem; margin: 0.25rem 0 0; padding: 0 }

.questions > li {
  display: flex;
  flex-wrap: wrap;
  gap: 0.5rem 1.5rem;
  align-items: center;
  justify-content: space-between;
  margin: 0;
  padding: 0.65rem 1rem;
  border-radius: 0.5rem;
  background: var(--background);
}

.questions p { margin: 0 }

/* Each section of the chart keeps its color wherever its categories show. */
.section-assets { --section: light-dark(#2a8a6b, #4fbd98) }
.section-liabilities { --section: light-dark(#c8643c, #e58b66) }
.section-equity { --section: light-dark(#8560b5, #ad8ddb) }
.section-income { --section: light-dark(#3479b8, #6aa9e0) }
.section-expenses { --section: light-dark(#b38a1f, #d8b24e) }

.category { overflow-wrap: anywhere }

.category::before {
  content: "";
  display: inline-block;
  width: 0.55rem;
  height: 0.55rem;
  margin-right: 0.45rem;
  border-radius: 2px;
  background: var(--section);
}

dialog.editing { width: min(36rem, 100vw - 1.5rem); max-width: none }
dialog.editing.roomy { width: min(56rem, 100vw - 1.5rem) }
dialog.editing .apart { margin-right: auto }

/* A short list in a dialog, with a name and a figure on each line. */
.summary {
  display: grid;
  gap: 0.4rem;
  margin: 0;
  padding: 0.75rem 1rem;
  border-radius: 0.5rem;
  background: var(--paper);
}

.summary > li {
  display: flex;
  gap: 1rem;
  align-items: baseline;
  justify-content: space-between;
  margin: 0;
}

.summary .badge { flex: none }

/* The popup's own height is set on the element, to fill the window. */
.category-options { max-height: min(20rem, 45vh) !important }

/* A main panel, with a lesser one beside it if there's room. */
.sides { display: grid; grid-template-columns: minmax(0, 3fr) minmax(0, 2fr); gap: 1.25rem }

@media (width < 56rem) {
  .sides { grid-template-columns: minmax(0, 1fr) }
}

/* Toasts stay clear of the buttons in the bar along the bottom. */
.toasts { --toasts-inset: auto 1rem 7rem auto }
