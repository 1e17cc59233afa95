nav { display: grid; grid-template-columns: repeat(12, minmax(0, 1fr)); gap: 0.4rem }

button {
  --unearned: rgb(255 255 255 / 0.22);
  display: grid;
  justify-items: center;
  gap: 0.2rem;
  padding: 0.5rem 0.25rem 0.35rem;
  border-radius: var(--radius);
  background: var(--dusk);
}

button:hover { background: #3b346e }
button[aria-current="true"] { --star-ink: var(--cream); background: #4a4188; box-shadow: inset 0 0 0 2px var(--cream) }
button:focus-visible { outline: 3px solid var(--gold) }

span { display: flex; gap: 2px; font-size: 0.65rem }
svg { width: 100%; height: 3.2rem }
polygon { stroke: var(--biscuit); stroke-width: 18; stroke-linejoin: round }
ellipse { fill: var(--cocoa) }
.lit ellipse { fill: #ffe680 }
.wall { fill: var(--gingerbread) }
.roof { fill: var(--shingle) }
.fir { fill: var(--fir) }

@media (max-width: 56rem) {
  nav { grid-template-columns: repeat(4, minmax(0, 1fr)) }
}
