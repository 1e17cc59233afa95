svg { display: block; width: 100%; touch-action: none; user-select: none; -webkit-user-select: none }
.pointing { cursor: pointer }
.pointing.let-go { cursor: grab }

/* A gumdrop or a brace draws its own focus, in its own shape. */
[role="button"] { outline: none; -webkit-tap-highlight-color: transparent }

.hint { stroke: var(--gold); stroke-width: 38; stroke-linecap: round; opacity: 0.7 }
