polyline { fill: none; stroke-linecap: round }

.crust { stroke: var(--cocoa); stroke-width: 17 }
.crumb { stroke: var(--tint, var(--biscuit)); stroke-width: 12; transition: stroke 0.4s }
.holes { stroke: rgb(70 36 15 / 0.35); stroke-width: 3; stroke-dasharray: 0 16 }
[data-tint="decorated"] .crumb { stroke: white }
[data-tint="decorated"] .holes { stroke: var(--cherry); stroke-width: 12; stroke-dasharray: 14 10; stroke-linecap: butt }

.brace { stroke: white }
.shade { stroke: rgb(21 18 46 / 0.6); stroke-width: 13 }
.ribbon { stroke-width: 6 }
.beads { stroke-width: 11; stroke-dasharray: 0 9.5 }
.pointed-at { opacity: 0.65 }
.wasted .shade { stroke: var(--cherry); stroke-width: 19 }
.tag { stroke: none }
.tag rect { fill: var(--cream); stroke: var(--cherry); stroke-width: 3 }
.in-way { stroke: #ff7686 }

/* Icing that a swap would take is broken into gold pieces, whether it was white or red. */
.would-go .shade { stroke: var(--night); stroke-width: 19 }
.would-go .ribbon { stroke: var(--gold); stroke-width: 11; stroke-dasharray: 14 10; stroke-linecap: butt }
.would-go .beads { display: none }

.flavor-0 { --flavor: #ff6b7d }
.flavor-1 { --flavor: #7fd65c }
.flavor-2 { --flavor: #ffd23f }
.flavor-3 { --flavor: #c993ff }
.flavor-4 { --flavor: #ff9d47 }

.ring { fill: transparent; stroke-width: 3 }
.chosen { fill: rgb(255 255 255 / 0.35); stroke: white }
.reachable { fill: rgb(21 18 46 / 0.45); stroke: white; stroke-dasharray: 5 5.2 }
.blocking { fill: var(--cherry); stroke: white }

.jelly { fill: var(--flavor); stroke: var(--cocoa); stroke-width: 2.5 }
.sugar { fill: none; stroke: white; stroke-width: 2.2; stroke-dasharray: 0 5; stroke-linecap: round }
.drift { fill: white }
.focus { display: none; fill: none; stroke: var(--gold); stroke-width: 4.5 }
.focus .edge { stroke: var(--night); stroke-width: 9 }
:global(:focus-visible) > :is(.gumdrop, .brace) .focus { display: inline }
:global(:focus-visible) > .gumdrop .ring { transform: scale(1.35) }
.loose rect { fill: var(--night); stroke: white; stroke-width: 1.5 }
.loose path { fill: white }
text { fill: var(--cocoa); font-size: 14px; font-weight: 700; text-anchor: middle }

@media (max-width: 36rem) {
  .gumdrop > *, .tag > * { scale: 1.3 }
}

@media (prefers-reduced-motion: no-preference) {
  .wasted .shade { animation: tempt 0.9s ease-in-out infinite alternate }
}

@keyframes tempt {
  to { stroke-width: 25; opacity: 0.6 }
}
