polyline { fill: none; stroke-linecap: round }

.crust { stroke: var(--cocoa); stroke-width: 17 }
.crumb { stroke: var(--biscuit); stroke-width: 12 }
.holes { stroke: rgb(70 36 15 / 0.35); stroke-width: 3; stroke-dasharray: 0 16 }

.flavor-0 { --flavor: #ff6b7d }
.flavor-1 { --flavor: #7fd65c }
.flavor-2 { --flavor: #ffd23f }
.flavor-3 { --flavor: #c993ff }
.flavor-4 { --flavor: #ff9d47 }

.halo { fill: transparent }
.jelly { fill: var(--flavor); stroke: var(--cocoa); stroke-width: 2.5 }
.sugar { fill: none; stroke: white; stroke-width: 2.2; stroke-dasharray: 0 5; stroke-linecap: round }
.drift { fill: white }
text { fill: var(--cocoa); font-size: 14px; font-weight: 700; text-anchor: middle }
