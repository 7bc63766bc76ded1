<style>
  :root { color-scheme: light dark; font: 15px/1.45 system-ui, sans-serif; }
  body { max-width: 72rem; margin: 0 auto; padding: 1rem; }
  header, nav { display: flex; flex-wrap: wrap; gap: 1rem; align-items: baseline; }
  h1 { flex: 1; font-size: 1.3rem; }
  h2 { font-size: 1.1rem; overflow-wrap: anywhere; }
  label { display: block; margin-bottom: .75rem; }
  .inline label { display: inline; }
  #watched ul { display: flex; flex-wrap: wrap; gap: .5rem; padding: 0; list-style: none; }
  #watched li { padding: .25rem .5rem; border: 1px solid #8884; border-radius: 3px; }
  table { width: 100%; margin-bottom: 1rem; border-collapse: collapse; }
  th, td { padding: .35rem .6rem; border-bottom: 1px solid #8884; text-align: left; vertical-align: top; }
  mark { border-radius: 3px; background: #fc36; color: inherit; }
  .time { white-space: nowrap; font-variant-numeric: tabular-nums; opacity: .7; }
  .headline { width: 60%; white-space: pre-wrap; overflow-wrap: anywhere; }
  .securities { font-weight: 600; }
</style>
