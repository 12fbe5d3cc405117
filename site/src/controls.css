.wind {
  display: grid;
  gap: 0;
  place-content: center;
  width: 100%;
  min-height: 5rem;
  margin-bottom: 7px;
  border: 3px solid var(--ink);
  border-radius: 20px;
  background: var(--jam);
  box-shadow: 0 7px 0 var(--ink), inset 0 4px 0 #fff4;
  color: white;
  text-align: center;
  touch-action: none;
  user-select: none;
  -webkit-user-select: none;
  transition: translate 60ms, box-shadow 60ms;
}

.wind.held { translate: 0 6px; background: #a92a22; box-shadow: 0 1px 0 var(--ink) }

.wind[aria-disabled=true] {
  border-color: var(--faint-ink);
  background: var(--rule);
  box-shadow: none;
  color: var(--faint-ink);
  cursor: not-allowed;
}

.caption {
  font-size: 1.6rem;
  font-weight: 800;
  font-variant-numeric: tabular-nums;
  line-height: 1.2;
}

.advice { font-size: .85rem }

.outcome { margin-top: auto; color: var(--faint-ink); line-height: 1.75rem; text-align: center }
.outcome strong { color: var(--ink); font-size: 1.15rem; line-height: 1 }

.dial { margin: 0; padding: 0; border: 0 }

.dial summary {
  width: fit-content;
  margin: auto;
  padding: 0;
  color: var(--faint-ink);
  font-size: .8rem;
  font-weight: 400;
}

.dial input { flex: 1 }
.dial button { font-variant-numeric: tabular-nums }

@media (hover: none) {
  .keys { display: none }
}

@media (max-height: 46rem) {
  .wind { position: sticky; bottom: .8rem; min-height: 4rem }
  .caption { font-size: 1.3rem }
}

@media (max-width: 50rem), (max-height: 32rem) {
  /* Its height is fixed, so that its words can't move the button or the tracks. */
  .outcome {
    grid-area: outcome;
    align-content: center;
    height: 1.7rem;
    margin: 0;
    font-size: .85rem;
    line-height: 1;
  }

  .outcome strong { font-size: 1rem }

  .wind {
    grid-area: wind;
    position: static;
    min-height: 3.1rem;
    margin-bottom: .55rem;
    padding: 0;
    border-radius: 14px;
  }

  .wind.held { translate: none }
  .caption { font-size: 1.15rem }
  .advice { font-size: .75rem; line-height: 1.2 }
  .dial { grid-area: dial }
}
