.rounds {
  display: flex;
  gap: .3rem;
  margin: 0;
  padding: 0;
  overflow: visible;
  border: 0;
  box-shadow: none;
}

.label {
  display: grid;
  place-items: center;
  align-content: center;
  gap: 2px;
  width: 100%;
  height: 100%;
}

.rounds :global(button) {
  flex: auto;
  width: 2.7rem;
  min-width: 0;
  height: 2.7rem;
  padding: 0;
  border: 2px solid var(--rule);
  border-radius: 14px 14px 7px 7px;
  background: #fffdf6;
  box-shadow: none;
  color: var(--ink);
  font-weight: 700;
  line-height: 1.1;
}

.rounds :global(button:hover) { border-color: var(--ink) }

.rounds :global([aria-selected=true]) {
  border-color: var(--ink);
  background: var(--ink);
  color: white;
}

.pats { display: inline-flex; gap: .14em }
.pats i { width: .5em; height: .4em; border-radius: .1em; background: #a08c6a44 }
.pats .earned { background: var(--butter); box-shadow: inset 0 -.1em #e0a500, 0 0 0 1px #a87900 }

.briefing { display: flex; flex-wrap: wrap; align-items: center; justify-content: space-between }
.briefing p { width: 100% }

.specials { display: flex; align-items: center; gap: .2rem; font-size: 1.4rem }
.specials button { height: 1.6rem; min-height: 0; padding-block: 0 }

h2 { font-size: 1.6rem; font-weight: 700 }
h2 span { color: var(--jam) }
p { color: var(--faint-ink) }

.victory {
  position: absolute;
  inset: .7rem .7rem auto;
  display: flex;
  flex-wrap: wrap;
  align-items: center;
  justify-content: end;
  gap: .3rem .5rem;
  padding: .6rem .9rem;
  border: 2px solid var(--ink);
  border-radius: 14px;
  background: #fff6c4;
  box-shadow: 0 4px 0 #3a241533;
  animation: pop-up .45s cubic-bezier(.3, 1.5, .6, 1);
}

.victory > div { flex: 1 1 18rem }
.victory h3 { display: flex; align-items: center; gap: .6rem; font-size: 1.3rem; font-weight: 700 }
.victory .pats { font-size: 2rem }
.practice { display: inline-block }

@keyframes pop-up { from { translate: 0 -130% } }

@media (max-width: 50rem) {
  .rounds :global(button) { height: 2.3rem }
  h2, .victory h3 { font-size: 1.1rem }
  .briefing p { display: none }
  .victory { inset: .4rem .4rem auto; flex-wrap: nowrap; gap: 0; padding: .3rem .5rem }
  .victory h3 { display: grid; gap: .1rem; font-size: .95rem }
  .victory .pats { font-size: 1.5rem }
  .victory button { padding-inline: .5rem; font-size: .8rem }
}
