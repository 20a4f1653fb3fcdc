.shelf {
  display: flex;
  flex-wrap: wrap;
  gap: 0.5rem;
  align-items: center;
  margin-bottom: 0.9rem;
  padding: 0.4rem;
  border-radius: 10px;
  background: var(--paper);
}

.shelf :global(.picker) {
  flex: 1 1 18rem;
  min-width: 0;
  height: auto;
  padding-block: 0.35rem;
  background-color: white;
}

.chosen, .summary {
  display: grid;
  flex: 1;
  grid-template-columns: minmax(0, 1fr) auto;
  align-items: center;
  line-height: 1.3;
  text-align: start;
  white-space: normal;
  overflow-wrap: anywhere;
}

.summary { padding-block: 0.45rem }
small { grid-column: 1; color: var(--faint) }
.badge { grid-area: 1 / 2 / 3; margin-left: 0.5rem }

@media (width < 40rem) {
  .shelf { gap: 0.3rem }
  .shelf > :global(button:not(.picker)) { flex-grow: 1; padding-inline: 0.45rem; font-size: 0.85rem }
}
