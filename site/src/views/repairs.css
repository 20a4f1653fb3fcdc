aside {
  grid-area: board;
  padding: 1rem 1.25rem 1.25rem;
  border-radius: 10px;
  background: white;
  box-shadow: var(--lift);
}

h2 { font-size: 1.3rem }
h3 { margin-top: 1rem; padding-top: 0.85rem; border-top: 1px solid var(--rule); font-size: 1.15rem }

.repair { margin-top: 0.6rem; break-inside: avoid }
.repair a { font-weight: bold }
ul { margin: 0.2rem 0 0; padding: 0; list-style: none }

li {
  display: flex;
  gap: 1rem;
  justify-content: space-between;
  padding: 0.1rem 0;
  font-size: 0.9rem;
}

li b { white-space: nowrap }
.redone { color: var(--green) }
.to-do { color: var(--red) }

fieldset { display: flex; flex-flow: row wrap; gap: 0.5rem 1.25rem }

.at-stake {
  padding: 0.65rem 0.8rem;
  border-radius: 6px;
  background: var(--pale-red);
  color: var(--dark-red);
}

.at-stake p { font-weight: bold }

@media screen and (width >= 68rem) {
  /* This leaves room above it for the power bar. */
  aside { position: sticky; top: 3.5rem; max-height: calc(100dvh - 4.5rem); overflow-y: auto }
}

@media print {
  aside { max-width: 34rem; margin-top: 2rem; padding: 0; box-shadow: none; break-inside: avoid }
}
