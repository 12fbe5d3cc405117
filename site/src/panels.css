/* It takes its room from the picture, so it covers nothing and moves nothing else. */
.victory {
  position: relative;
  order: -1;
  display: flex;
  flex-wrap: wrap;
  align-items: center;
  justify-content: end;
  gap: .3rem .5rem;
  margin: .7rem .7rem 0;
  padding: .6rem .9rem;
  border: 2px solid var(--ink);
  border-radius: 14px;
  background: #fff6c4;
  box-shadow: 0 4px 0 #3a241533;
  animation: pop-up .45s cubic-bezier(.3, 1.5, .6, 1);
}

.victory > div { margin-right: auto }
.victory p { color: var(--faint-ink) }
.victory h3 { display: flex; align-items: center; gap: .6rem; font-size: 1.3rem; font-weight: 700 }
.victory :global(.pats) { font-size: 2rem }
.practice { display: block }
.stiffen { background: var(--butter) }
.stiffen:hover { background: #f2c214 }

/* Only on a phone is the bill below the first screen. */
.to-bill { display: none }

@keyframes pop-up { from { translate: 0 -130% } }

@media (max-width: 50rem), (max-height: 32rem) {
  .victory {
    gap: .1rem .2rem;
    margin: .2rem .2rem 0;
    padding: .2rem .4rem;
    border-radius: 10px;
    box-shadow: none;
  }

  .to-bill { display: inline-flex }
  .victory > div { display: contents }
  .victory h3 { display: grid; flex: 1; gap: .1rem; font-size: .85rem; line-height: 1.1 }
  .victory p { order: 1; width: 100%; font-size: .75rem; line-height: 1.2 }
  .victory :global(.pats) { font-size: 1.5rem }
  .victory button { min-height: 2rem; gap: .2rem; padding: 0 .4rem; font-size: .8rem }
}

/* On a small phone, three buttons fit beside the heading if their words take two lines. */
@media (max-width: 35rem), (max-width: 50rem) and (max-height: 32rem) {
  .victory:has(.stiffen) button { width: min-content; line-height: 1; white-space: normal }
}
