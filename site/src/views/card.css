.work {
  grid-area: card;
  border-radius: 10px;
  outline: 0;
  background: white;
  box-shadow: var(--lift);
  overflow-wrap: anywhere;
  scroll-margin-top: 4.5rem;
}

.body {
  display: grid;
  grid-template-columns: minmax(0, 1fr);
  gap: 0.85rem;
  padding: 1.1rem clamp(1rem, 3vw, 2.25rem) 1.4rem;
}

.again { padding-left: 0.6rem; border-left: 3px solid var(--red); color: var(--red) }
h2 { font-size: 1.7rem; line-height: 1.2 }

.last-entry {
  padding: 0.55rem clamp(1rem, 3vw, 2.25rem);
  border-top: 1px solid var(--rule);
  color: var(--faint);
  font-size: 0.85rem;
}

.screen {
  padding: 1.25rem 1.5rem;
  border-radius: 14px;
  background: radial-gradient(#12301c, #07130b);
  color: #7dff9b;
  font: bold 1.2rem/1.5 var(--mono);
  text-shadow: 0 0 8px #35d65f;
  white-space: pre;
}

.screen::after { content: "█"; animation: blink 1.1s steps(1) 4 }

@keyframes blink {
  50% { opacity: 0 }
}
