.oven {
  display: grid;
  grid-template-columns: auto auto;
  place-content: center;
  align-items: center;
  gap: 0.2rem 0.4rem;
  padding: 0.5rem;
  border-radius: var(--radius);
  background: #7c2836;
  color: var(--cream);
}

.oven:hover { background: #943243 }
.oven:focus-visible { outline: 3px solid var(--gold) }
.oven.current { box-shadow: inset 0 0 0 2px var(--cream) }
.oven :global(svg) { grid-row: span 2; width: 1.6rem; height: 1.6rem; color: var(--gold) }
.oven b { font: 700 1rem / 1.1 var(--font-heading); text-align: left }
#fresh-total { display: flex; align-items: center; gap: 0.25rem; font-size: 0.75rem; white-space: nowrap }

h2 { font: 700 1.6rem var(--font-heading) }
h3 { margin: 1rem 0 0.5rem; font: 700 1.15rem var(--font-heading) }
p { margin: 0 }

fieldset { display: flex; flex-flow: row wrap; gap: 0 1.25rem }
fieldset label { align-items: center; padding-block: 0.5rem }
.day { display: grid; grid-template-columns: minmax(0, 1fr) auto; align-items: end; gap: 0.5rem }

#oven-refusal { color: #a31d32; font-weight: 700 }

.shelf { display: grid; grid-template-columns: repeat(auto-fill, minmax(11rem, 1fr)); gap: 0.4rem; margin: 0; padding: 0; list-style: none }
.shelf li { margin: 0 }
.shelf button { justify-content: space-between; width: 100%; min-height: 2.75rem }
.shelf [aria-current="true"] { --star-ink: HighlightText; border-color: var(--cocoa) }
