.nozzle { --line: white; --label: var(--night); pointer-events: none; stroke-linecap: round; stroke-linejoin: round }
.refused { --line: #ff7686; --label: var(--cherry) }

polyline { stroke: var(--line); stroke-width: 9; stroke-dasharray: 0 13; filter: drop-shadow(0 0 1.5px var(--night)) }
rect { fill: var(--label); stroke: white; stroke-width: 2 }
text { fill: white; font-size: 17px; font-weight: 700; text-anchor: middle }
path { stroke: var(--night); stroke-width: 2 }
.cloth { fill: var(--cream) }
.steel { fill: #b9c0d4 }
.ribbon { stroke: var(--cherry); stroke-width: 6 }
