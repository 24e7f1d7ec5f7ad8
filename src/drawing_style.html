<style>
.cloth { fill: #f3eee2 }
.window { stroke: #7f9cb5; stroke-width: 2; stroke-dasharray: 16 12 }
.held { fill: none; stroke: #b5ad9a; stroke-width: 2; stroke-dasharray: 6 8 }
.freed { fill: #bcd9d3 }
path { fill: none; stroke-linecap: round; stroke-linejoin: round }
.outlines { stroke: #1d3540; stroke-width: 3 }
.notches { stroke: #d1352b; stroke-width: 3 }
.plunges { stroke: #e8930c; stroke-width: 11 }
.holes { stroke: #d1352b; stroke-width: 11 }
text { font: 34px sans-serif; fill: #4a5c66; text-anchor: middle }
</style>
