.wall { fill: var(--gingerbread) }
.roof { fill: var(--shingle) }
.fir { fill: var(--fir) }
.glaze { fill: var(--tint, transparent); opacity: 0.78; transition: fill 0.4s }
.scallop { fill: none; stroke: rgb(0 0 0 / 0.17); stroke-width: 2 }
.prick { fill: rgb(0 0 0 / 0.14) }
.iced .scallop { stroke: var(--cream); stroke-width: 2.5 }
.iced .prick { fill: #ffd9a8 }

.window { stroke: var(--cocoa); stroke-width: 4 }
.glass { fill: #f0b04a; transition: fill 0.6s }
.bars { stroke-width: 3 }
.door { fill: #b5283d }
.wreath { fill: none; stroke: #58b368; stroke-width: 7; stroke-dasharray: 0 5.76; stroke-linecap: round }
.knob { fill: var(--gold); stroke: none }

.lit .glass { fill: #fff3a8; filter: drop-shadow(0 0 14px var(--gold)) }
.in-way { stroke: var(--cherry); filter: drop-shadow(0 0 6px white) }
