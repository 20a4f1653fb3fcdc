.limits { width: min(42rem, 96vw); max-width: none; padding-bottom: 0 }
.limits :global(:is(td, th)) { height: auto; padding: 0.2rem 0.3rem; vertical-align: middle }
.limits :global(td) { min-width: 0 }
.limits :global(th:first-child) { width: 100% }
input { width: clamp(5.2rem, 18vw, 7rem); padding-inline: 0.35rem; text-align: end }
small { display: inline-block; color: var(--faint) }

/* The warning and the buttons stay in sight while the table scrolls. */
footer {
  position: sticky;
  bottom: 0;
  z-index: 2;
  align-items: center;
  padding-bottom: 1rem;
  background: white;
}

footer p { flex: 1 1 14rem; color: var(--red); font-weight: bold }
