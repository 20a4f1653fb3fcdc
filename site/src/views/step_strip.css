.strip {
  display: flex;
  flex-wrap: wrap;
  gap: 0.3rem 0.7rem;
  padding: 0.7rem clamp(1rem, 3vw, 2.25rem) 0.85rem;
  border-bottom: 1px solid var(--rule);
}

small { display: block; margin-bottom: 0.15rem; color: var(--faint); font-size: 0.75rem }

button {
  display: inline-block;
  width: 2.15rem;
  height: 1.9rem;
  min-height: 0;
  margin-right: 2px;
  padding: 0;
  border: 1px solid var(--ink);
  border-radius: 4px;
  color: var(--ink);
  font: bold 0.75rem var(--mono);
  opacity: 1;
  text-align: center;
}

.is-locked { border-color: transparent; background: #efece4; color: var(--faint) }
.is-passed { border-color: transparent; background: var(--green); color: white }
.undone { border: 1px dashed var(--red); background: var(--pale-red); color: var(--red) }
.is-failed { border-color: transparent; background: var(--red); color: white }
.is-running { border-color: transparent; background: var(--lamp); color: var(--print) }
[aria-current=step] { box-shadow: 0 2px 0 white, 0 5px 0 var(--print) }
