<style>
  body { max-width: 56rem; margin: 2rem auto; padding: 0 1rem; color: #17201c; font: 14px/1.5 system-ui, sans-serif }
  h1 { margin: 0; padding: 1.5rem; border-radius: 10px; background: #0c2b22; color: #f2f7f1 }
  h2 { margin-top: 2.2rem; border-bottom: 2px solid #0c2b22 }
  h3 { margin: 1rem 0 0.4rem }
  h3 b { margin-right: 0.3rem; padding: 0.15em 0.45em; border-radius: 0.4em; background: #0c2b22; color: #c8f169 }
  small, th { color: #59655f; font-weight: 400 }
  a { color: #0b6b4a }
  p { margin: 0.4rem 0 }
  table { width: 100%; border-collapse: collapse; font-variant-numeric: tabular-nums }
  table + table { width: auto; min-width: 20rem; margin-top: 0.6rem }
  th, td { padding: 0.2rem 0.4rem; border-bottom: 1px solid #dde3df; text-align: right }
  :is(th, td):first-child { padding-left: 0; text-align: left }
  article { margin-top: 1.6rem; overflow-x: auto; break-inside: avoid }
  .changes { display: flex; flex-wrap: wrap; gap: 0 2.5rem }
  .changes > div { flex: 1 1 18rem }
  @media print { h1, h3 b { print-color-adjust: exact } }
</style>
