.soak { --row-background: transparent; border: 0; background: none; box-shadow: none }

.soak :global(:is(th, td)) {
  height: auto;
  padding: 0.1rem 0.15rem;
  border: 0;
  background: none;
  box-shadow: none;
  vertical-align: middle;
}

.soak :global(th) { color: var(--faint); font-size: 0.78rem; text-align: center }
.soak :global(th:first-child) { width: 100%; text-align: start }

.gauge { display: grid; line-height: 1.25 }
.box.asked { border-color: var(--amber); outline: 2px solid var(--lamp); background: #fff4d6 }

.drift { display: flex; gap: 0.4rem; align-items: center; margin-left: 0.4rem }
.drift small { min-width: 3.6rem; color: var(--ink); font-family: var(--mono) }
svg { flex: none; width: 6.5rem; max-width: none }
rect { fill: #e0eedd }
polyline { fill: none; stroke: var(--ink); stroke-width: 1.5 }
circle { fill: var(--ink) }
circle.bad { fill: var(--red); stroke: var(--red); stroke-width: 2 }
