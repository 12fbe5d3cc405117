.briefing { display: flex; flex-wrap: wrap; align-items: center; justify-content: space-between }
.briefing p { width: 100% }

.specials { display: flex; align-items: center; gap: .2rem; font-size: 1.4rem }
.specials button { height: 1.6rem; min-height: 0; padding-block: 0 }

.shoves, .stiffness b {
  padding: .1rem .6rem;
  border-radius: 1rem;
  background: var(--ink);
  color: white;
  font-variant-numeric: tabular-nums;
  white-space: nowrap;
}

/* Like the victory panel, it takes its room from the picture. */
.stiffness { position: relative; display: flex }
.stiffness b { margin: 0 .7rem .6rem }

h2 { font-size: 1.6rem; font-weight: 700 }
h2 span { color: var(--jam) }
p { color: var(--faint-ink) }

@media (max-width: 50rem), (max-height: 32rem) {
  .briefing { display: contents }
  .briefing p { grid-area: remark; margin-top: .6rem; text-align: center }
  h2 { grid-area: title; align-self: center; font-size: 1rem; white-space: nowrap }
  .specials { grid-area: specials }
  .shoves { grid-area: specials; align-self: center; font-size: .85rem; line-height: 1.1rem }
  .stiffness b { margin: 0 .3rem .1rem; font-size: .75rem; line-height: 1 }
}
