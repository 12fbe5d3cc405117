@import "stet/look";

@palette { color: #c8372d; gray: warm }

:root {
  color-scheme: light;
  --paper: #fbf3df;
  --ink: #3a2415;
  --faint-ink: #75604c;
  --rule: #e2d3b0;
  --butter: #ffd735;
  --burnt: #7a4a2a;
  --jam: #c8372d;
  --radius: 12px;
  --font-heading: "Cooper Black", Rockwell, Georgia, serif;
}

/* A table has the same color in the picture and on the strip. */
.lane-0 { --lane: #2f7fb8 }
.lane-1 { --lane: #c9557c }
.lane-2 { --lane: #3b8d58 }
.lane-3 { --lane: #8062bd }
.lane-4 { --lane: #cc6a26 }

body { background: var(--paper); color: var(--ink) }

main {
  display: grid;
  grid-template: auto minmax(34rem, 1fr) / minmax(0, 1fr) minmax(26rem, 42%);
  gap: .9rem 1.5rem;
  max-width: 100rem;
  min-height: 100dvh;
  margin: auto;
  padding: 1rem 1.5rem 1.25rem;
}

main > header { grid-column: 1 / -1 }

.stage { position: relative; overflow: hidden; border: 3px solid var(--ink); border-radius: 20px }

.desk { display: flex; flex-direction: column; gap: .7rem }

@media (prefers-reduced-motion: reduce) {
  * { animation: none !important }
}
