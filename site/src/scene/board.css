svg { display: block; width: 100%; touch-action: none; user-select: none; -webkit-user-select: none }
.pointing { cursor: pointer }
.pointing.let-go { cursor: grab }

[role="button"] { outline: none; -webkit-tap-highlight-color: transparent }
[role="button"]:focus-visible { outline: 3px solid var(--gold) }

/* A gumdrop draws its own focus, in its own shape. */
[role="button"]:focus-visible:has(> :global(.gumdrop)) { outline: none }

.hint { stroke: var(--gold); stroke-width: 38; stroke-linecap: round; opacity: 0.7 }
