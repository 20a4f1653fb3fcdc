svg { display: block; width: 100% }
.laminate { fill: #17593c; stroke: #0e3d28; stroke-width: 2 }
.track { fill: none; stroke: #277450; stroke-width: 1.5; stroke-linecap: round }

.part { outline: 0; cursor: pointer }
.halo { fill: transparent; stroke-width: 2.5 }

text {
  fill: white;
  stroke: #16211c;
  stroke-width: 3;
  stroke-linejoin: round;
  paint-order: stroke;
  font: bold 13px var(--mono);
  text-anchor: middle;
}

.off-board { fill: var(--print); stroke: none }
.dot { fill: var(--red); stroke: white; stroke-width: 2.5 }

/* It's pale as well as pointed, so that it can't be taken for the dot on a gray printout. */
.diamond { fill: white; stroke: var(--print); stroke-width: 2 }

.legend {
  display: flex;
  flex-wrap: wrap;
  gap: 0.25rem 1rem;
  margin: 0;
  padding: 0;
  color: var(--faint);
  font-size: 0.82rem;
  list-style: none;
}

.legend li::before {
  content: "";
  display: inline-block;
  width: 0.8rem;
  height: 0.8rem;
  margin-right: 0.35rem;
  border-radius: 3px;
  vertical-align: -0.1rem;
}

.legend .relied-on::before { border: 2px solid #e0a00f }
.legend .suspect::before { border: 2px dashed var(--red) }
.legend .replaced::before { border-radius: 50%; background: var(--red) }
.legend .reworked::before { border: 2px solid var(--print); border-radius: 0; rotate: 45deg; scale: 0.85 }

@media screen {
  .relied-on .halo { stroke: var(--lamp) }
  .suspect .halo { fill: rgb(255 70 50 / 45%); stroke: #ff9d91; stroke-dasharray: 5 3 }
  .part:is(:hover, :focus-visible) .halo { fill: rgb(140 200 255 / 40%); stroke: #8cc8ff }
}

/* Paper gets the whole board. The frame sets its zoom inline, and keeps it for the screen. */
@media print {
  :global(.zoomable-picture) {
    scale: none !important;
    translate: none !important;
    transition: none !important;
  }
}
