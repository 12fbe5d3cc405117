.bill {
  display: grid;
  grid-template-columns: repeat(auto-fit, minmax(max(13rem, 40%), 1fr));
  align-items: start;
  gap: .4rem 1.5rem;
  padding: .6rem .9rem;
  border: 2px solid var(--ink);
  border-radius: 14px;
  background: #fffdf6;
}

.heading { display: flex; grid-column: 1 / -1; align-items: center; gap: .6rem }
.heading h3 { font-size: 1.3rem; font-weight: 700; white-space: nowrap }
.heading button { margin-left: auto }

.new-best {
  padding: .1rem .5rem;
  border-radius: 1rem;
  background: var(--butter);
  white-space: nowrap;
}

table { width: 100% }
th, td { height: auto; padding-block: .2rem; text-align: end }
tr > :last-child { padding-inline-start: 3rem; text-align: start }

dl { display: block; margin: 0 }
dl div { display: flex; align-items: baseline; justify-content: space-between; padding: .15rem 0 }
dt { color: var(--faint-ink) }
dd { margin: 0; font-weight: 700; font-variant-numeric: tabular-nums }
.score { border-top: 2px dotted var(--rule); font-size: 1.4rem }
.score dt { color: var(--ink); font-weight: 700 }

ul {
  display: grid;
  grid-column: 1 / -1;
  grid-template-columns: repeat(auto-fill, minmax(5.8rem, 1fr));
  margin: 0;
  padding: 0;
  color: var(--faint-ink);
  font-size: .78rem;
  list-style: none;
}

li { margin: 0; white-space: nowrap }
li b { color: var(--ink) }

@media (max-width: 50rem), (max-height: 32rem) {
  .bill { grid-area: bill; margin-bottom: .5rem }
}
