.soak {
  --row-background: transparent;
  container: soak / inline-size;
  margin-inline: 0;
  padding-inline: 0;
  border: 0;
  background: none;
  box-shadow: none;
}

.soak :global(:is(th, td)) {
  height: auto;
  padding: 0.1rem 0.15rem;
  border: 0;
  background: none;
  box-shadow: none;
  vertical-align: middle;
}

.soak :global(th) { color: var(--faint); font-size: 0.78rem; text-align: center }
.soak :global(th:first-child) { width: 100%; text-align: start }

.gauge { display: grid; line-height: 1.25; white-space: normal }
.box.asked { border-color: var(--amber); outline: 2px solid var(--lamp); background: #fff4d6 }

.drift { display: flex; gap: 0.4rem; align-items: center; margin-left: 0.4rem }

.drift small {
  flex: none;
  min-width: 7ch;
  color: var(--ink);
  font-family: var(--mono);
  white-space: nowrap;
}

svg { flex: none; width: 6.5rem; max-width: none }
rect { fill: #e0eedd }
polyline { fill: none; stroke: var(--ink); stroke-width: 1.5 }
circle { fill: var(--ink) }
circle.bad { fill: var(--red); stroke: var(--red); stroke-width: 2 }

/* Where it's narrow, each gauge has its name and plot on one line, and its boxes underneath. */
@container soak (width < 40rem) {
  .soak :global(:is(table, thead, tbody)) { display: block; min-width: 0 }

  .soak :global(tr) {
    display: flex;
    flex-wrap: wrap;
    align-items: center;
    height: auto;
    margin-bottom: 0.3rem;
  }

  .soak :global(:is(th, td)) { flex: 1 1 18%; order: 2; min-width: 0; padding-inline: 1px }
  .soak :global(td:is(:first-child, :last-child)) { flex: 1 1 44%; order: 1 }
  .soak :global(th:is(:first-child, :last-child)) { display: none }
  .box { width: 100%; min-width: 0; padding: 0 }
  .drift { justify-content: end }
  svg { width: 5.2rem }
}
