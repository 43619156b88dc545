.bar { position: absolute; background: var(--gap-mark); print-color-adjust: exact }
.value {
  position: absolute; white-space: nowrap; font-size: .8125rem; font-weight: 600; line-height: 1.25rem;
  color: var(--gap-text, var(--muted-foreground));
}

/* The bars that run across. */
.tendencies { display: grid; gap: 0 1rem; grid-template-columns: fit-content(10rem) 1fr auto }
.tendency { display: grid; grid-column: 1 / -1; grid-template-columns: subgrid; align-items: center }
.tendency > b { overflow-wrap: anywhere }
.verdict { justify-self: end }
.track {
  position: relative; height: 3rem; margin-inline: 2.25rem;
  background: linear-gradient(var(--input), var(--input)) center / 1px 100% no-repeat;
}
.track .bar { inset-block: .7rem; left: 50%; border-radius: 0 5px 5px 0 }
.track .value { top: .2rem; left: calc(100% + .4rem) }
.under .track .bar { left: auto; right: 50%; border-radius: 5px 0 0 5px }
.under .track .value { left: auto; right: calc(100% + .4rem) }
.axis { display: grid; grid-column: 2; grid-template-columns: 1fr 1fr; gap: 1.5rem; margin-top: .4rem }
.axis span { color: var(--gap-text); font-size: .8125rem }
.axis .under { text-align: end }

@media (width < 40rem) {
  .tendencies { grid-template-columns: 1fr auto; row-gap: .5rem }
  .track, .axis { grid-column: 1 / -1 }
  .track { order: 1 }
}

/* The bars that run up and down. A long course scrolls sideways, behind the qualities' names. */
.gap-chart { display: grid; overflow-x: auto }
.strip { display: flex; min-width: min-content }
.strip + .strip { border-top: 1px solid var(--border) }
.strip > * { flex: 1 0 4.5rem; width: 4.5rem; text-align: center }
.strip > b {
  position: sticky; left: 0; z-index: 1; flex: none; width: min(9rem, 22vw); align-content: center;
  background: var(--card); text-align: start; overflow-wrap: anywhere;
}
.heading { align-self: end; padding: 0 .3rem .6rem; font-size: .8125rem; overflow-wrap: break-word }
.miss, .strip:last-child > b { padding-top: .7rem; font-weight: 600; color: var(--muted-foreground) }
.column {
  position: relative; height: 5.5rem; margin-block: 1.3rem;
  background: linear-gradient(var(--input), var(--input)) center / 100% 1px no-repeat;
}
.column .bar { left: calc(50% - 1.1rem); bottom: 50%; width: 2.2rem; border-radius: 5px 5px 0 0 }
.column .value { bottom: 100%; inset-inline: -1rem }
.column.under .bar { top: 50%; bottom: auto; border-radius: 0 0 5px 5px }
.column.under .value { top: 100%; bottom: auto }
