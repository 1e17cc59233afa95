h2 { outline: none; font: 700 1.6rem var(--font-heading) }
ol { display: grid; gap: 0.5rem; padding-left: 1.25rem }
