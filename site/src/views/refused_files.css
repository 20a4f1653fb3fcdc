.refused-file {
  margin-bottom: 0.9rem;
  padding: 0.9rem 1rem;
  border-left: 6px solid var(--lamp);
  border-radius: 10px;
  background: var(--pale-amber);
  overflow-wrap: anywhere;
}

h2 { font-size: 1.2rem }
ul { margin: 0.5rem 0; padding: 0; list-style: none }
li { padding: 0.3rem 0; border-top: 1px solid var(--rule) }
.is-repair span { color: var(--red); font-weight: bold }
time { color: var(--faint); font-size: 0.78rem; white-space: nowrap }
