.chart {
  --portrait: 2.5rem;
  --indent: calc(var(--portrait) + .6rem);
  --margin: .8rem;
  --track: clamp(1.1rem, 16dvh / var(--tables), 4.5rem);
  position: relative;
  isolation: isolate;
  display: grid;
  gap: .6rem;
  padding: var(--margin) var(--margin) .3rem;
  border: 2px solid var(--rule);
  border-radius: 16px;
  background: #fffdf6;
}

.line { display: grid; grid-template-columns: var(--indent) minmax(0, 1fr); row-gap: 2px }

.line p {
  display: flex;
  grid-column: 2;
  justify-content: space-between;
  font-size: .85rem;
  white-space: nowrap;
}

.together {
  --track: clamp(1.6rem, 20dvh / var(--tables), 4rem);
  padding-top: .3rem;
  border-top: 2px dotted var(--rule);
}

.portrait {
  grid-row: span 2;
  align-self: center;
  width: var(--portrait);
  border-radius: 25%;
  background: var(--lane);
}

/* The needle passes behind the words. */
.line p > * { z-index: 1; background: #fffdf6 }

.name { color: var(--faint-ink) }
.name b { color: var(--ink) }
.result { font-weight: 700 }
.result-up { color: #1f7a40 }
.result-down { color: var(--jam) }

.track, .legend li::before {
  border-radius: 4px;
  outline: 1px solid #b9a47d;
  background: repeating-linear-gradient(135deg, #fffdf6 0 5px, #efe5cc 5px 7px);
}

.track { grid-column: 2; width: 100%; height: var(--track) }
.together .track { outline: 2px solid var(--ink) }
.track path { stroke: #d9a066; stroke-width: 2; vector-effect: non-scaling-stroke }
rect.up { fill: var(--butter) }
rect.down { fill: var(--burnt) }

.ruler {
  --pin: max(1.15rem, var(--digits) * .45rem + 2px);
  position: relative;
  z-index: 1;
  container-type: inline-size;
  height: 2.2rem;
  margin: -.2rem 0 0 var(--indent);
  font-size: .72rem;
}

.ruler span { position: absolute; translate: -50%; white-space: nowrap }
.time { bottom: 0; color: var(--faint-ink) }

.pin {
  width: var(--pin);
  border: 1px solid #fffdf6;
  border-radius: 1rem;
  background: var(--burnt);
  color: white;
  font-weight: 700;
  line-height: 1.05rem;
  text-align: center;
}

/* The number has its full size if no later pin overlaps this one, and otherwise none at all. */
.pin div {
  --room: calc(var(--clearance) * 100cqw / var(--notches) - var(--pin));
  margin: -1px;
  padding: 1px;
  font-size: clamp(0em, var(--room) * 1000000, 1em);
}

.pin:focus-visible { outline-offset: 0 }
.pin.won { border-color: var(--ink); background: var(--butter); color: var(--ink) }

.sweep {
  position: absolute;
  inset: calc(var(--margin) + 1.1rem) var(--margin) 2.3rem calc(var(--margin) + var(--indent));
  pointer-events: none;
}

.needle {
  position: absolute;
  inset-block: 0;
  width: 3px;
  translate: -50%;
  border-radius: 2px;
  background: var(--jam);
  box-shadow: 0 0 0 1px white;
}

.legend {
  display: flex;
  justify-content: center;
  gap: 1.2rem;
  margin: 0;
  padding: 0;
  color: var(--faint-ink);
  font-size: .8rem;
}

.legend li { display: flex; align-items: center; gap: .4rem; margin: 0 }
.legend li::before { content: ""; width: 1.2rem; height: .75rem }
.legend .up::before { background: var(--butter) }
.legend .down::before { background: var(--burnt) }

@media (max-width: 50rem), (max-height: 46rem) {
  .chart {
    --portrait: 1.7rem;
    --margin: .5rem;
    --track: clamp(.7rem, 5dvh / var(--tables), 3rem);
    gap: .2rem;
  }

  .line p { font-size: .75rem }
  .together { --track: 1.4rem }
}

@media (max-width: 50rem), (max-height: 32rem) {
  .chart {
    --portrait: 1.4rem;
    --indent: calc(var(--portrait) + .35rem);
    --track: clamp(.65rem, 7svh / var(--tables), 1.7rem);
    grid-area: chart;
    display: flex;
    flex-direction: column;
    gap: 1px;
    margin-top: .25rem;
    padding-block: .2rem .1rem;
    border-radius: 12px;
  }

  .line { flex: auto; grid-template-rows: auto 1fr; row-gap: 1px }
  .line p { line-height: .875rem }
  .track { height: 100%; min-height: var(--track) }
  .together { --track: .9rem; row-gap: 2px; padding-top: 0; border: 0 }
  .ruler { height: 2rem; margin-top: 2px; line-height: 1.15 }
  .sweep { inset-block: 1.1rem 2.1rem }
  .legend { grid-area: legend; align-self: start; gap: .7rem; margin-top: .6rem }
}
