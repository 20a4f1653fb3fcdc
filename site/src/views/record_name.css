.record-name { min-width: 0; overflow-wrap: anywhere }

/* Inner spaces are kept, since they tell one number from another. */
.accession {
  display: inline-block;
  margin-left: 0.15em;
  padding: 0 0.35em;
  border: 1px solid;
  border-radius: 3px;
  color: var(--ink);
  font: bold max(0.7em, 0.9rem)/1.4 var(--mono);
  white-space: pre-wrap;
}

.missing { border-style: dashed; color: var(--faint); font-weight: normal }
