form {
  display: flex;
  flex-flow: row wrap;
  gap: 0.5rem 0.75rem;
  align-items: center;
  max-width: none;
}

form label {
  display: flex;
  flex-basis: 100%;
  flex-wrap: wrap;
  gap: 0 0.75rem;
  align-items: baseline;
  font-size: 1.05rem;
}

form button { align-self: center }
button { min-height: 2.75rem; padding-inline: 1.1rem }

/* The field looks like a multimeter's display. */
.meter {
  display: flex;
  gap: 0.5rem;
  align-items: baseline;
  padding: 0.2rem 0.8rem;
  border: 3px solid #39423a;
  border-radius: 7px;
  background: #cfdcc0;
  box-shadow: inset 0 2px 5px rgb(0 0 0 / 25%);
  color: #1b2418;
  font: bold 1.1rem var(--mono);
}

.meter:focus-within { outline: 3px solid var(--lamp) }

.meter input {
  width: 7ch;
  height: auto;
  padding: 0;
  border: 0;
  outline: 0;
  background: none;
  box-shadow: none;
  color: inherit;
  font: bold 2rem/1.3 var(--mono);
  text-align: end;
}

.checklist { display: grid; gap: 0.35rem }

.checklist label {
  display: flex;
  gap: 0.7rem;
  align-items: center;
  width: auto;
  padding: 0.55rem 0.75rem;
  border: 1px solid var(--rule);
  border-radius: 6px;
  cursor: pointer;
}

.checklist label:has(:checked) { border-color: var(--green); background: var(--pale-green) }
.checklist input { margin: 0 }

.pretend { flex: 1 1 12rem; color: var(--violet); font-size: 0.9rem }

.refused { flex: 1 1 12rem; color: var(--red); font-size: 0.9rem }
