/* The board is as wide as it can be while the whole page still fits in the window. */
.page {
  --board: clamp(42.5rem, (100dvh - 10.5rem) * 1.25, 66rem);
  --card-width: 21.5rem;
  display: grid;
  grid-template-columns: minmax(0, 1fr);
  gap: 0.75rem;
  max-width: calc(var(--board) + var(--card-width) + 3rem);
  margin-inline: auto;
  padding: 0.75rem 1rem;
}

header { display: flex; align-items: center; gap: 0.25rem; color: var(--cream) }
header > :global(button) { color: inherit }
header :global(button svg) { width: 1.35rem; height: 1.35rem }
header > :global(button:hover) { background: var(--dusk) }
h1 { margin: 0 auto 0 0; color: inherit; font-size: clamp(1.4rem, 5vw, 2rem); font-style: italic; line-height: 1.1 }
#total { display: flex; align-items: center; gap: 0.4rem; margin: 0 0.5rem; font-weight: 700; white-space: nowrap }
main { display: grid; grid-template-columns: minmax(0, 1fr) var(--card-width); gap: 1rem }
.houses { display: grid; grid-template-columns: minmax(0, 1fr) 10rem; gap: 0.4rem }
.stage { position: relative; overflow: hidden; border-radius: 18px; background: linear-gradient(transparent 30%, #e4e3f7 30%) }

/* The advice is written in the snow at the foot of the picture. */
#advice {
  position: relative;
  display: grid;
  place-items: center;
  min-height: 3rem;
  margin: -7% 0 0;
  padding: 0 0.75rem;
  color: var(--dusk);
  font: 700 clamp(1rem, 1.5vw, 1.2rem) / 1.2 var(--font-heading);
  text-align: center;
  pointer-events: none;
}

@media (max-width: 56rem) {
  .page { padding-inline: 0.5rem }
  .houses { grid-template-columns: minmax(0, 1fr) }
  .houses > :global(nav) { order: 1 }
  main { grid-template-columns: minmax(0, 1fr); gap: 0.5rem; width: min(100%, 115dvh); margin-inline: auto }
}
