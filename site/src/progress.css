.rounds {
  display: flex;
  gap: .3rem;
  margin: 0;
  padding: 0;
  overflow: visible;
  border: 0;
  box-shadow: none;
}

.label {
  display: grid;
  place-items: center;
  align-content: center;
  gap: 2px;
  width: 100%;
  height: 100%;
}

.rounds :global(button) {
  flex: auto;
  width: 2.7rem;
  min-width: 0;
  height: 2.7rem;
  padding: 0;
  border: 2px solid var(--rule);
  border-radius: 14px 14px 7px 7px;
  background: #fffdf6;
  box-shadow: none;
  color: var(--ink);
  font-weight: 700;
  line-height: 1.1;
}

.rounds :global(button:hover) { border-color: var(--ink) }

.rounds :global([aria-selected=true]) {
  border-color: var(--ink);
  background: var(--ink);
  color: white;
}
.rounds :global(button:has(.service)) { flex: none; width: auto }
.service { padding-inline: .3rem; font-size: .75rem }

.pats { display: inline-flex; gap: .14em }
.pats i { width: .5em; height: .4em; border-radius: .1em; background: #a08c6a44 }
.pats .earned { background: var(--butter); box-shadow: inset 0 -.1em #e0a500, 0 0 0 1px #a87900 }

.briefing { display: flex; flex-wrap: wrap; align-items: center; justify-content: space-between }
.briefing p { width: 100% }

.specials { display: flex; align-items: center; gap: .2rem; font-size: 1.4rem }
.specials button { height: 1.6rem; min-height: 0; padding-block: 0 }

.shoves, .stiffness b {
  padding: .1rem .6rem;
  border-radius: 1rem;
  background: var(--ink);
  color: white;
  font-variant-numeric: tabular-nums;
  white-space: nowrap;
}

/* Like the victory panel, it takes its room from the picture. */
.stiffness { position: relative; display: flex }
.stiffness b { margin: 0 .7rem .6rem }

h2 { font-size: 1.6rem; font-weight: 700 }
h2 span { color: var(--jam) }
p { color: var(--faint-ink) }

/* It takes its room from the picture, so it covers nothing and moves nothing else. */
.victory {
  position: relative;
  order: -1;
  display: flex;
  flex-wrap: wrap;
  align-items: center;
  justify-content: end;
  gap: .3rem .5rem;
  margin: .7rem .7rem 0;
  padding: .6rem .9rem;
  border: 2px solid var(--ink);
  border-radius: 14px;
  background: #fff6c4;
  box-shadow: 0 4px 0 #3a241533;
  animation: pop-up .45s cubic-bezier(.3, 1.5, .6, 1);
}

.victory > div { margin-right: auto }
.victory h3 { display: flex; align-items: center; gap: .6rem; font-size: 1.3rem; font-weight: 700 }
.victory .pats { font-size: 2rem }
.practice { display: block }
.stiffen { background: var(--butter) }
.stiffen:hover { background: #f2c214 }

/* Only on a phone is the bill below the first screen. */
.to-bill { display: none }

@keyframes pop-up { from { translate: 0 -130% } }

@media (max-width: 50rem), (max-height: 32rem) {
  .rounds { gap: .15rem; min-width: 0 }
  .rounds :global(button) { height: var(--header); min-height: 0 }
  .briefing { display: contents }
  .briefing p { grid-area: remark; margin-top: .6rem; text-align: center }
  h2 { grid-area: title; align-self: center; font-size: 1rem; white-space: nowrap }
  .specials { grid-area: specials }
  .shoves { grid-area: specials; align-self: center; font-size: .85rem; line-height: 1.1rem }
  .stiffness b { margin: 0 .3rem .1rem; font-size: .75rem; line-height: 1 }
  .service { gap: 0; padding-inline: .1rem; font-size: .7rem }

  .victory {
    gap: .1rem .2rem;
    margin: .2rem .2rem 0;
    padding: .2rem .4rem;
    border-radius: 10px;
    box-shadow: none;
  }

  .to-bill { display: inline-flex }
  .victory > div { display: contents }
  .victory h3 { display: grid; flex: 1; gap: .1rem; font-size: .85rem; line-height: 1.1 }
  .victory p { order: 1; width: 100%; font-size: .75rem; line-height: 1.2 }
  .victory .pats { font-size: 1.5rem }
  .victory button { min-height: 2rem; gap: .2rem; padding: 0 .4rem; font-size: .8rem }
}

/* On a small phone, three buttons fit beside the heading if their words take two lines. */
@media (max-width: 35rem), (max-width: 50rem) and (max-height: 32rem) {
  .victory:has(.stiffen) button { width: min-content; line-height: 1; white-space: normal }
}

/* Upright, ten tabs share the width, so their pats are smaller. */
@media (max-width: 35rem) {
  .rounds { gap: .1rem }
  .label .pats { font-size: .68rem }
}
