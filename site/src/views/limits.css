.limits { width: min(42rem, 96vw); max-width: none; padding-bottom: 0 }
.limits :global(:is(td, th)) { height: auto; padding: 0.2rem 0.3rem; vertical-align: middle }
.limits :global(td) { min-width: 0 }
.limits :global(th:first-child) { width: 100% }
input { width: clamp(4.2rem, 16vw, 7rem); padding-inline: 0.35rem; text-align: end }
h2 { outline: 0; font-size: 1.3rem }
small { display: inline-block; color: var(--faint) }

/* The warning and the buttons stay in sight while the table scrolls. */
footer {
  position: sticky;
  bottom: 0;
  z-index: 2;
  align-items: center;
  padding-bottom: 1rem;
  background: white;
}

footer p { flex-basis: 100%; color: var(--red); font-weight: bold }
