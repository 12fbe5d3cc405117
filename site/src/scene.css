.scene { position: absolute; inset: 0; width: 100%; height: 100% }

.stamp { stroke: white; stroke-width: .5; animation: pop .3s cubic-bezier(.3, 1.8, .6, 1) }
.stamp path { fill: none; stroke-width: .9; stroke-linecap: round; stroke-linejoin: round }
.stamp-up { fill: #2f9e57 }
.stamp-down { fill: var(--jam) }

@keyframes pop { from { scale: 0 } }
