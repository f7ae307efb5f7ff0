<style>
  :root { color-scheme: light dark; --used: #2e8b57; --wasted: #d9a441; --rule: #8884; }
  body { font: 15px/1.5 system-ui, sans-serif; max-width: 76rem; margin: auto; padding: 1rem; }
  h1 { font-size: 1.5rem; }
  h2 { font-size: 1.15rem; margin-top: 2rem; }
  h1, nav, .text, .path { overflow-wrap: anywhere; }
  table { border-collapse: collapse; width: 100%; font-variant-numeric: tabular-nums; }
  th, td { padding: .3rem .6rem; border-bottom: 1px solid var(--rule); text-align: right; }
  td { vertical-align: top; }
  .text { text-align: left; }
  .narrow { width: auto; min-width: 20rem; }
  caption { text-align: left; padding: .3rem .6rem; }
  .subtotal { font-weight: 600; background: #8882; }
  .controls { display: flex; flex-wrap: wrap; align-items: baseline; gap: .8rem; margin: 1rem 0; }
  details { margin-top: 2rem; }
  dl { display: flex; flex-wrap: wrap; gap: .6rem; }
  dl div { border: 1px solid var(--rule); border-radius: .4rem; padding: .4rem .8rem; }
  dt, .note { opacity: .75; font-size: .9em; }
  dd { margin: 0; font-size: 1.25rem; }
  progress { appearance: none; border: 0; width: 6rem; height: .7rem; background: var(--wasted); }
  progress::-webkit-progress-bar { background: var(--wasted); }
  progress::-webkit-progress-value { background: var(--used); }
  progress::-moz-progress-bar { background: var(--used); }
</style>
