.soak {
  --row-background: transparent;
  container: soak / inline-size;
  margin-inline: 0;
  padding-inline: 0;
  border: 0;
  background: none;
  box-shadow: none;
}

.soak :global(:is(th, td)) {
  height: auto;
  padding: 0.1rem 0.15rem;
  border: 0;
  background: none;
  box-shadow: none;
  vertical-align: middle;
}

.soak :global(th) { color: var(--faint); font-size: 0.78rem; text-align: center }
.soak :global(th:first-child) { text-align: start }
.soak :global(th:not(:first-child, :last-child)) { width: 0 }

.gauge { display: grid; line-height: 1.25; white-space: normal }

/* A cell cuts off what spills, so a reading or a figure that's too long for its row wraps. */
.box, .drift { white-space: normal; overflow-wrap: anywhere }
.box { width: max-content; max-width: 13cqi }
.box.asked { border-color: var(--amber); outline: 2px solid var(--lamp); background: #fff4d6 }

.drift { display: flex; flex-wrap: wrap; gap: 0 0.4rem; align-items: center; margin-left: 0.4rem }
.drift small { min-width: 7ch; color: var(--ink); font-family: var(--mono) }

svg { flex: none; width: 6.5rem; max-width: none }
rect { fill: #e0eedd }
polyline { fill: none; stroke: var(--ink); stroke-width: 1.5 }
circle { fill: var(--ink) }
circle.bad { fill: var(--red); stroke: var(--red); stroke-width: 2 }

/* Where it's narrow, each gauge has its name and plot on one line, and its boxes underneath. */
@container soak (width < 40rem) {
  .soak :global(:is(table, thead, tbody)) { display: block; min-width: 0 }

  .soak :global(tr) {
    display: flex;
    flex-wrap: wrap;
    align-items: center;
    height: auto;
    margin-bottom: 0.3rem;
  }

  .soak :global(:is(th, td)) { flex: 1 1 18%; order: 2; min-width: 0; padding-inline: 1px }
  .soak :global(td:first-child) { flex-basis: 40%; order: 1 }
  .soak :global(td:last-child) { flex-basis: 59%; order: 1 }
  .soak :global(th:is(:first-child, :last-child)) { display: none }
  .box { width: 100%; min-width: 0; max-width: none; padding: 0; font-size: min(0.9rem, 4.8cqi) }
  .drift { justify-content: end; margin-left: 0 }
  svg { flex: 1 1 4rem; min-width: 0; max-width: 5.2rem }
}
