@import "stet/look";

@palette { color: #c8372d; gray: warm }

:root {
  color-scheme: light;
  --paper: #fbf3df;
  --ink: #3a2415;
  --faint-ink: #75604c;
  --rule: #e2d3b0;
  --butter: #ffd735;
  --burnt: #7a4a2a;
  --jam: #c8372d;
  --radius: 12px;
  --font-heading: "Cooper Black", Rockwell, Georgia, serif;
}

/* A table has the same color in the picture and on the strip. */
.lane-0 { --lane: #2f7fb8 }
.lane-1 { --lane: #c9557c }
.lane-2 { --lane: #3b8d58 }
.lane-3 { --lane: #8062bd }
.lane-4 { --lane: #cc6a26 }

body { background: var(--paper); color: var(--ink) }
h1, h2, h3, p { margin: 0 }

main {
  display: grid;
  grid-template: auto 1fr / minmax(0, 1fr);
  gap: .9rem 1.5rem;
  max-width: 100rem;
  min-height: 100dvh;
  margin: auto;
  padding: 1rem 1.5rem 1.25rem;
}

.opening { display: grid; place-content: center; height: 100dvh; color: var(--faint-ink) }

main > header { display: flex; flex-wrap: wrap; align-items: center; gap: .4rem .8rem }

h1 {
  display: flex;
  align-items: center;
  gap: .3em;
  margin-right: auto;
  font-size: 2.1rem;
  font-weight: 700;
}

h1 svg { width: 1.3em; rotate: -10deg }

.laboratory {
  display: grid;
  grid-template: minmax(34rem, 1fr) / minmax(0, 1fr) minmax(26rem, 42%);
  gap: inherit;
  margin: 0;
  padding: 0;
  outline-offset: 2px;
}

main:not(.tabbing) .laboratory { outline: none }

/* What's in the stage can neither stretch the page nor scroll it. */
.stage {
  position: relative;
  display: flex;
  flex-direction: column;
  contain: size;
  overflow: hidden;
  overflow-anchor: none;
  border: 3px solid var(--ink);
  border-radius: 20px;
}

[role=tooltip] { white-space: pre-line }

.desk { display: flex; flex-direction: column; gap: .7rem }

.method {
  display: grid;
  gap: .7rem;
  margin: auto 0;
  padding: 0 1rem 0 2.2rem;
  color: var(--faint-ink);
  font-size: 1rem;
}

.method b { color: var(--ink) }
.method ::marker { color: var(--jam); font-weight: 800 }

/* The bill goes under the picture, and takes its room from that. */
@media (width > 50rem) and (height > 32rem) {
  .laboratory:has(#bill) { grid-template-rows: minmax(20rem, 1fr) auto }
  .laboratory:has(#bill) .desk { grid-row: span 2 }
}

/* On a phone, all that it takes to play fills the first screen, and the rest is below it. */
@media (max-width: 50rem), (max-height: 32rem) {
  main {
    --header: 2.2rem;
    grid-template-rows: var(--header) auto;
    align-content: start;
    gap: .25rem .5rem;
    padding: .25rem .5rem 1rem;
  }

  main > header { flex-wrap: nowrap; gap: .2rem }
  header > button { width: var(--header); height: var(--header); min-width: 0; min-height: 0 }
  h1 { font-size: 1.3rem; white-space: nowrap }

  .laboratory {
    grid-template:
      "title   specials" 1.6rem
      "stage   stage" minmax(12rem, 1fr)
      "chart   chart"
      "method  method"
      "outcome outcome"
      "wind    wind"
      "bill    bill"
      "dial    dial"
      "legend  legend"
      "remark  remark"
      / minmax(0, 1fr) auto;
    row-gap: 0;
  }

  /* This stretches the rows as far as the button to the foot of the screen. */
  .laboratory::before {
    content: "";
    grid-area: title / 1 / wind;
    height: calc(100svh - var(--header) - .5rem);
  }

  .desk { display: contents }
  .stage { grid-area: stage; border-width: 2px; border-radius: 14px }

  .method {
    grid-area: method;
    gap: .15rem;
    padding: .3rem 0 0 1.2rem;
    font-size: .78rem;
    line-height: 1.2;
  }

  .method li { margin: 0 }
}

/* Upright, there's no room for the game's name beside the rounds, so it goes at the foot. */
@media (max-width: 35rem) {
  main { grid-template-columns: minmax(0, 1fr) auto; column-gap: .2rem }
  main > header { display: contents }
  h1 { grid-area: 3 / 1 / auto / -1; margin: .5rem auto 0 }
  .laboratory { grid-column: 1 / -1 }
}

/* On its side, the picture goes beside the strip. */
@media (max-height: 32rem) and (orientation: landscape) {
  .laboratory {
    grid-template:
      "stage  title   specials" 1.6rem
      "stage  chart   chart" 1fr
      "stage  method  method"
      "stage  outcome outcome"
      "stage  wind    wind"
      "bill   bill    bill"
      "legend dial    dial"
      "remark remark  remark"
      / 48% minmax(0, 1fr) auto;
  }

  .stage { margin-bottom: .25rem }
}

@media (prefers-reduced-motion: reduce) {
  * { animation: none !important }
}
