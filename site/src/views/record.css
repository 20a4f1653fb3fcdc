.record {
  grid-area: record;
  padding: clamp(1rem, 3vw, 2.25rem);
  border-radius: 3px;
  background: var(--paper);
  box-shadow: var(--lift);
  overflow-wrap: anywhere;
}

header {
  display: flex;
  flex-wrap: wrap;
  gap: 0.75rem;
  align-items: start;
  justify-content: space-between;
}

h2 { font-size: 2rem; line-height: 1.15 }

.tally {
  flex-basis: 100%;
  padding: 0.5rem 0;
  border-top: 3px double var(--print);
  border-bottom: 1px solid var(--print);
}

.practice {
  flex-basis: 100%;
  padding: 0.3rem;
  border: 2px dashed;
  color: var(--violet);
  font: bold 0.9rem var(--mono);
  text-align: center;
  text-transform: uppercase;
}

section { margin-top: 1.75rem; scroll-margin-top: 4rem }

h3 {
  display: flex;
  gap: 1rem;
  align-items: center;
  margin-bottom: 0.5rem;
  font-size: 1.2rem;
  break-after: avoid;
}

h3 span {
  flex: none;
  width: 1.75rem;
  background: var(--print);
  color: var(--paper);
  font: bold 0.95rem/1.75rem var(--mono);
  text-align: center;
}

.added h3 span { background: var(--red) }
.why { margin: 0 0 0.5rem 2.75rem; break-after: avoid }

ol { margin: 0; padding: 0; list-style: none }

.line {
  display: grid;
  grid-template-columns: 2.75rem minmax(0, 1fr) auto;
  align-items: baseline;
  padding: 0.6rem 0;
  border-top: 1px solid var(--rule);
  break-inside: avoid;
}

.line-number { font-family: var(--mono) }
h4 { font: 600 1rem/1.4 var(--font-sans) }
h4 small { margin-left: 0.25rem; color: var(--red); font-weight: normal; white-space: nowrap }
h4 :global(svg) { display: inline; margin-left: 0.4rem; color: var(--amber) }
.is-locked h4, .is-locked .line-number { color: var(--faint) }

.stamp {
  margin-left: 0.5rem;
  padding: 0 0.4rem;
  border: 2px solid transparent;
  border-radius: 3px;
  color: var(--faint);
  font: bold 0.72rem/1.6 var(--mono);
  letter-spacing: 0.06em;
  text-transform: uppercase;
}

:is(.is-passed, .is-struck, .is-failed) .stamp { border-color: currentColor; rotate: -2deg }
.is-passed .stamp { color: var(--green) }
:is(.is-struck, .is-failed) .stamp { color: var(--red) }
:is(.is-open, .is-running) .stamp { color: var(--ink) }

.entries { grid-column: 2 / -1; font-size: 0.9rem }
.try { margin-top: 0.35rem }
.outcome, .strike, .go-ahead, .why {
  display: flex;
  flex-wrap: wrap;
  gap: 0 1rem;
  align-items: baseline;
}

:is(.outcome, .strike, .go-ahead, .why) > span { flex: 1 1 14rem }
.outcome, .ink { color: var(--ink) }
.outcome.bad { color: var(--red) }
.waits, time { color: var(--faint) }
time { font-size: 0.78rem }

.reading {
  display: grid;
  grid-template-columns: minmax(0, 11rem) minmax(5.6rem, max-content) minmax(5rem, 1fr);
  gap: 0.75rem;
  align-items: center;
  margin-top: 0.25rem;
}

del { display: block; color: inherit; text-decoration: none }
del .outcome > span { text-decoration: line-through 1px rgb(179 38 30 / 65%) }

/* A struck reading is marked by its box, so that no stroke crosses its digits. */
del :global(.box) { border: 1px dashed var(--red) }

.strike, .go-ahead { margin-top: 0.4rem; padding-left: 0.6rem; border-left: 3px solid }
.strike { color: var(--red) }
.go-ahead { color: var(--ink) }

footer { margin-top: 3.5rem; color: var(--faint); font-size: 0.8rem; break-inside: avoid }

.signatures {
  display: grid;
  grid-template-columns: 2fr 2fr 1fr;
  gap: 1.5rem;
  margin-bottom: 1.25rem;
}

.signatures span { border-top: 1px solid var(--print) }

@media screen and (width < 40rem) {
  .entries { grid-column: 1 / -1 }
}

@media print {
  .record { padding: 0; box-shadow: none }
}
