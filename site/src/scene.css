/* The wall runs on behind the victory panel. */
.scene { flex: 1; width: 100%; height: 0; overflow: visible }

.stamp { stroke: white; stroke-width: .5; animation: pop .3s cubic-bezier(.3, 1.8, .6, 1) }
.stamp path { fill: none; stroke-width: .9; stroke-linecap: round; stroke-linejoin: round }
.stamp-up { fill: #2f9e57 }
.stamp-down { fill: var(--jam) }

@keyframes pop { from { scale: 0 } }

.confetti {
  position: absolute;
  top: min(-5%, -1.2rem);
  width: 1.1rem;
  height: .8rem;
  border-radius: 3px;
  background: var(--butter);
  box-shadow: inset 0 -3px #e0a500;
  animation: tumble 1.5s ease-in;
  pointer-events: none;
}

.confetti:nth-of-type(3n) { scale: .7; animation-duration: 2s }

@keyframes tumble { to { top: 105%; rotate: 1.5turn } }

/* On a phone the picture is small, and smaller with more tables, so its signs are drawn larger. */
@media (max-width: 35rem), (max-height: 32rem) {
  .scene { --signs: 1.3 }
  .scene:has(.lane-2) { --signs: 1.9 }
  .stamp > * { scale: 1.4 }
}
