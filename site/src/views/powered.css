.expected { display: flex; flex-wrap: wrap; gap: 0.5rem 1.75rem; margin: 0 }
.expected dt { color: var(--faint); font-size: 0.85rem }
.expected dd { margin: 0; font: bold 0.9rem var(--mono) }

.setup {
  padding: 0.55rem 0.8rem;
  border-left: 3px solid var(--amber);
  background: var(--pale-amber);
  font-size: 1.05rem;
}

.switch-on {
  min-height: 2.75rem;
  padding-inline: 1.3rem;
  border: 1px solid var(--amber);
  background: var(--lamp);
  color: var(--print);
  font-weight: bold;
}

.countdown { display: grid; gap: 0.5rem; font-size: 1.05rem }
.countdown b { font: bold 2.6rem/3.35rem var(--mono) }

.power-bar {
  position: sticky;
  top: 0;
  z-index: 10;
  display: flex;
  flex-wrap: wrap;
  gap: 0.25rem 1rem;
  align-items: center;
  margin-bottom: 0.9rem;
  padding: 0.45rem 0.5rem 0.45rem 1rem;
  border-radius: 10px;
  background: var(--lamp);
  box-shadow: 0 0 24px rgb(255 194 71 / 45%);
}

.power-bar b {
  display: flex;
  gap: 0.4rem;
  align-items: center;
  letter-spacing: 0.04em;
  text-transform: uppercase;
}

.power-bar .link { color: inherit }
.panic { background: var(--red); color: white; font-weight: bold }
.stop { background: white }

.power-off { width: min(34rem, 92vw); padding: 2rem; text-align: center }
.power-off > :global(svg) { width: 3rem; height: 3rem; margin: 0 auto }
.power-off h2 { margin: 0.5rem 0; outline: 0; font: bold 1.6rem var(--font-sans) }
.power-off p { color: inherit; font-size: 1.1rem }
.power-off button { width: 100%; min-height: 3rem; margin-top: 1.25rem; font-size: 1.05rem }

.urgent { background: var(--red); color: white }
.urgent::backdrop { background: rgb(70 6 2 / 85%) }
.urgent h2 { font-size: clamp(2rem, 8vw, 3rem); text-transform: uppercase }
.urgent button { outline-color: white; background: white; color: var(--red); font-weight: bold }
