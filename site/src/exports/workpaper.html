<style>
  body {
    max-width: 60rem;
    margin: 3rem auto;
    padding: 0 1rem;
    color: #1c1b18;
    font: 14px/1.45 system-ui, sans-serif;
  }

  h1, h2 { font-family: Georgia, serif }
  h2 { margin-top: 2.5rem }
  a { color: #1d6a52 }
  table { width: 100%; border-collapse: collapse }
  tr { break-inside: avoid }

  th, td {
    padding: 0.35rem 0.5rem;
    border-bottom: 1px solid #e2dfd6;
    text-align: left;
    vertical-align: top;
  }

  tbody th { background: #f7f5ef }
  tfoot th { border-top: 1px solid; border-bottom: 3px double }
  .amount { font-variant-numeric: tabular-nums; text-align: right; white-space: nowrap }
  .quoted { font-family: ui-monospace, monospace; white-space: pre-wrap }
  .even, .uneven { padding: 0.1rem 1rem; border-left: 4px solid; font-weight: 600 }
  .even { background: #eaf6ef; color: #1d6a52 }
  .uneven { background: #fdeceb; color: #b3201b }
  :target { background: #fff3cf }
</style>
