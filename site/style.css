@import "stet/look";

@palette { color: #c8372d; gray: warm }

:root {
  color-scheme: light;
  --paper: #fbf3df;
  --ink: #3a2415;
  --faint-ink: #75604c;
  --rule: #e2d3b0;
  --butter: #ffd735;
  --burnt: #7a4a2a;
  --jam: #c8372d;
  --radius: 12px;
  --font-heading: "Cooper Black", Rockwell, Georgia, serif;
}

/* A table has the same color in the picture and on the strip. */
.lane-0 { --lane: #2f7fb8 }
.lane-1 { --lane: #c9557c }
.lane-2 { --lane: #3b8d58 }
.lane-3 { --lane: #8062bd }
.lane-4 { --lane: #cc6a26 }

body { background: var(--paper); color: var(--ink) }
h1, h2, h3, p { margin: 0 }

main {
  display: grid;
  grid-template: auto 1fr / minmax(0, 1fr);
  gap: .9rem 1.5rem;
  max-width: 100rem;
  min-height: 100dvh;
  margin: auto;
  padding: 1rem 1.5rem 1.25rem;
}

main > header { display: flex; flex-wrap: wrap; align-items: center; gap: .4rem .8rem }

h1 {
  display: flex;
  align-items: center;
  gap: .3em;
  margin-right: auto;
  font-size: 2.1rem;
  font-weight: 700;
}

h1 svg { width: 1.3em; rotate: -10deg }

.laboratory {
  display: grid;
  grid-template: minmax(34rem, 1fr) / minmax(0, 1fr) minmax(26rem, 42%);
  gap: inherit;
  margin: 0;
  padding: 0;
}

.stage { position: relative; overflow: hidden; border: 3px solid var(--ink); border-radius: 20px }

.desk { display: flex; flex-direction: column; gap: .7rem }

.method {
  display: grid;
  gap: .7rem;
  margin: auto 0;
  padding: 0 1rem 0 2.2rem;
  color: var(--faint-ink);
  font-size: 1rem;
}

.method b { color: var(--ink) }
.method ::marker { color: var(--jam); font-weight: 800 }

/* On a phone, everything is in one column, and the button stays under the thumb. */
@media (max-width: 50rem) {
  .laboratory { grid-template: minmax(max(13rem, 32dvh), 1fr) auto / minmax(0, 1fr) }
  main { gap: .5rem; padding: .5rem .7rem }
  .rounds { order: 1; width: 100% }
  h1 { font-size: 1.4rem }
  .desk { gap: .35rem }
  .method { order: 1; font-size: .85rem }
}

@media (prefers-reduced-motion: reduce) {
  * { animation: none !important }
}
