.recipe {
  --accent: #f7e5c6;
  display: flex;
  flex-direction: column;
  gap: 0.85rem;
  padding: 1.6rem 1.25rem 1.1rem;
  border-radius: 18px;
  color: var(--cocoa);
  background:
    repeating-linear-gradient(120deg, var(--cherry) 0 14px, white 14px 28px) top / 100% 10px no-repeat,
    var(--cream);
}

h2 { margin: 0 0 0.2rem; color: inherit; font-family: var(--font-heading); font-size: 1.75rem; line-height: 1.15 }
p { margin: 0; color: #6f4a30; font-size: 0.875rem; line-height: 1.4 }

.figures { display: grid; grid-template-columns: 1fr 1fr; gap: 0.5rem }
.figure { display: grid; gap: 0.4rem; padding: 0.6rem 0.75rem 0.75rem; border-radius: var(--radius); background: #f7e5c6 }
.figure b { display: block; color: var(--cocoa); font: 700 2.3rem / 1 var(--font-heading); font-variant-numeric: lining-nums }
.done { background: #c9f2de }

.pips { display: flex; gap: 3px; height: 12px }
.pips span { flex: 1; border-radius: 6px; background: #2fae7c; transition: background 0.3s }
.pips .free { background: var(--cherry) }

.bag { height: 12px; overflow: hidden; border: 1px solid #b89a72; border-radius: 6px; background: var(--cream) }
.bag span { display: block; height: 100%; background: #3572c6; transition: width 0.3s }

ul { margin: 0; padding: 0; list-style: none }
li { display: flex; align-items: center; gap: 0.5rem; margin: 0 }

.goals li { padding: 0.45rem 0; border-bottom: 1px dashed #dcc29a; font-size: 1rem }
.goals small { margin-left: auto; color: #6f4a30; font-size: 0.85rem }
.met span { font-weight: 700 }

.key { display: grid; grid-template-columns: 1fr 1fr; gap: 0.15rem 0.5rem; font-size: 0.8rem; white-space: nowrap }
.key i { flex: none; width: 24px; height: 11px; border: 2px solid var(--cocoa); border-radius: 6px; background: var(--tint, var(--biscuit)) }
.key svg { flex: none; width: 24px; scale: 1.15 }
.key .pastels { background: linear-gradient(90deg, #ff9ccb 33%, #7cc8ff 33% 67%, #fff066 67%) }
.key .spare { border-color: var(--cherry); background: white }

.link-row { display: grid; grid-template-columns: auto minmax(0, 1fr); align-items: center; gap: 0.25rem 0.5rem }
.link-row button { color: inherit; border: 1px solid #dcc29a }
.link-row p { font-size: 0.8rem; line-height: 1.2 }
.link-row textarea { grid-column: 1 / -1; min-height: 0; font-size: 0.8rem; resize: none; word-break: break-all }

.tools { display: grid; grid-template-columns: repeat(4, 1fr); margin-top: auto }
.tools button { flex-direction: column; gap: 0.15rem; height: auto; padding: 0.45rem 0; color: inherit; font-size: 0.8rem }
.tools :global(svg) { width: 1.25rem; height: 1.25rem }

.buttons { display: grid; grid-auto-flow: column; grid-auto-columns: 1fr; gap: 0.5rem }
.main:not(.primary) { background: #f0d9b0; color: inherit }
.main { min-height: 3.1rem; font: 700 1.15rem var(--font-heading) }

/* On a phone, the card is tighter, so that all of it down to the main button fits under the board. */
@media (max-width: 56rem) {
  .recipe { gap: 0.45rem; padding: 1.1rem 0.75rem 1rem }
  h2 { margin: 0; font-size: 1.4rem }
  p { font-size: 0.8rem; line-height: 1.3 }
  .figure { gap: 0.3rem; padding: 0.4rem 0.5rem 0.5rem }
  .figure b { display: inline; font-size: 1.6rem }
  .goals li { padding: 0.15rem 0; font-size: 0.95rem }
  .tools { order: 1 }
  .link-row { order: 2 }
  .key { order: 3 }
}

/* High contrast would paint over these backgrounds. It leaves the board's colors, so the key keeps them too. */
@media (forced-colors: active) {
  .pips, .bag span, .key i { forced-color-adjust: none }
  .pips span { border: 1px solid CanvasText; background: var(--mint) }
  .pips .free { background: #c22f45 }
  .bag span { background: CanvasText }
}

@media (prefers-reduced-motion: no-preference) {
  .met .star { animation: pop 0.6s ease-out }
  .ready { animation: beckon 1.2s ease-out infinite }
}

@keyframes beckon {
  from { box-shadow: 0 0 0 0 var(--cherry) }
  to { box-shadow: 0 0 0 12px transparent }
}

@keyframes pop {
  40% { transform: scale(1.7) rotate(20deg) }
}
