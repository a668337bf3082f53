<style>
  svg { font: 13px "Helvetica Neue", Arial, "Liberation Sans", sans-serif; fill: #22272e }
  .title { font-size: 24px; font-weight: bold }
  .heading { font-size: 15px; font-weight: bold }
  .quiet { fill: #5f6873 }
  .warning { fill: #b91c1c }
  .number { text-anchor: end }
  .share { font-weight: bold }
  .band { fill: #f1efe9 }
  .panel { fill: #f8f7f3; stroke: #22272e; stroke-width: 1.3; stroke-linejoin: round }
  .grid { stroke: #d9d6cc; stroke-width: 0.8 }
  .ticks { stroke: #22272e }
  .tick { font-size: 11px; fill: #5f6873; text-anchor: middle }
  .axis { font-size: 15px; font-weight: bold; text-anchor: middle }
  .mark { font-weight: bold; text-anchor: middle; stroke-width: 1.2; cursor: default }
  .flag { fill: none; stroke: #c81e1e; stroke-width: 1.6; stroke-dasharray: 3 2.1 }
  .mixing { stroke: #f2c94c; stroke-width: 7; stroke-linecap: round; opacity: 0.4 }
  .track { opacity: 0.75 }
  .track polyline { fill: none; stroke-width: 1.5; stroke-linejoin: round }
  .projection { fill: none; stroke: #22272e; opacity: 0; pointer-events: none }
  .sample:hover .projection { opacity: 0.7 }
  .sample:hover .mark path { stroke: #22272e; stroke-width: 2 }
</style>
