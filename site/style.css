@import "stet/look";

@palette { color: #1f4287; gray: warm }

/* The page is a paper form on a bench mat: black print, blue ink, and red for corrections. */
:root {
  --mat: #20343b;
  --on-mat: #eef3f0;
  --faint-on-mat: #aebfc0;
  --paper: #fdfaf1;
  --rule: #e2dbc8;
  --print: #26241f;
  --faint: #6c675b;
  --ink: #1f4287;
  --red: #b3261e;
  --green: #1d6b40;
  --amber: #955a00;
  --violet: #6940b5;
  --lamp: #ffc247;
  --pale-red: #fdecea;
  --dark-red: #8c1d17;
  --pale-green: #eff7ee;
  --pale-amber: #fff6e0;
  --lift: 0 1px 2px rgb(0 0 0 / 40%), 0 10px 28px rgb(0 0 0 / 28%);
  --mono: ui-monospace, "SF Mono", Consolas, "Liberation Mono", monospace;
  --font-heading: "Iowan Old Style", Charter, Georgia, "Liberation Serif", serif;
  --font-sans: "Helvetica Neue", "Segoe UI", Roboto, "Liberation Sans", sans-serif;
  --font-size: 15px;
  --radius: 6px;
}

h1, h2, h3, h4, p { margin: 0 }
h1, h2, h3 { font-family: var(--font-heading); letter-spacing: 0 }

.page {
  max-width: 84rem;
  margin: auto;
  padding: 0 clamp(0.6rem, 2vw, 1.5rem) 3rem;
  background: none;
  color: var(--print);
}

.masthead {
  display: flex;
  flex-wrap: wrap;
  gap: 0.75rem 1.5rem;
  align-items: center;
  padding: 1.1rem 0;
  color: var(--on-mat);
}

.masthead hgroup { margin-right: auto }
.masthead h1 { display: flex; gap: 0.5rem; align-items: center; font-size: 1.6rem }
.masthead h1 svg { color: var(--lamp) }
.masthead hgroup p, .masthead small { color: var(--faint-on-mat) }
.masthead :focus-visible { outline-color: var(--lamp) }

.practice-switch {
  display: flex;
  gap: 0.6rem;
  align-items: center;
  color: inherit;
  line-height: 1.3;
  cursor: pointer;
}

.practice-switch span { display: grid }
.practice-switch input { margin: 0 }
.practice-switch input:checked { background-color: #9a72e8 }

.practice-banner {
  margin-bottom: 0.9rem;
  padding: 0.4rem 1rem;
  border-radius: 10px;
  background: var(--violet);
  color: white;
}

.bench {
  display: grid;
  grid-template: "card" "board" "record" / minmax(0, 1fr);
  gap: 1.25rem;
  align-items: start;
}

.eyebrow {
  color: var(--faint);
  font: bold 0.75rem/1.6 var(--mono);
  letter-spacing: 0.08em;
  text-transform: uppercase;
}

.note {
  display: flex;
  gap: 0.6rem;
  padding: 0.65rem 0.8rem;
  border-radius: 6px;
  background: #f3f0e8;
}

.note svg { flex: none; margin-top: 0.2rem }
.note.good { background: var(--pale-green); color: var(--green) }
.note.bad { background: var(--pale-red); color: var(--dark-red) }

/* These name a record, whose number may be long and have no spaces. */
dialog.confirm, .toast { overflow-wrap: anywhere }

/* A box on the form, with or without a reading written in it. */
.box {
  display: inline-block;
  min-width: 3.9rem;
  min-height: 1.75rem;
  padding: 0 0.35rem;
  border: 1px solid #b9b19b;
  background: white;
  color: var(--ink);
  font: 600 0.9rem/1.65rem var(--mono);
  text-align: center;
  vertical-align: middle;
  white-space: nowrap;
}

.box.bad {
  border-color: var(--red);
  outline: 1px solid var(--red);
  background: var(--pale-red);
  color: var(--red);
}

@media screen {
  body {
    background:
      linear-gradient(rgb(255 255 255 / 3.5%) 1px, transparent 1px) 0 0 / 32px 32px,
      linear-gradient(90deg, rgb(255 255 255 / 3.5%) 1px, transparent 1px) 0 0 / 32px 32px,
      var(--mat);
  }
}

@media screen and (width >= 68rem) {
  .bench { grid-template: "card board" auto "record board" 1fr / minmax(0, 1fr) minmax(0, 36%) }
}

@media print {
  :root { --paper: white; font-size: 13px; --font-size: 12px; print-color-adjust: exact }
  html, body { background: white }
  .page { padding: 0 }
  .bench { display: block }
  .screen-only, .bench button { display: none !important }
}
