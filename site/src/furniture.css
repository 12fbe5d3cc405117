.steel { --paint: #9fb0b2 }
.iron { --paint: #3d4c52 }
.paddle { --paint: var(--jam) }
.painted { --paint: var(--lane) }

.front { fill: var(--paint) }
.lit { fill: color-mix(in srgb, var(--paint) 55%, white) }
.shaded { fill: color-mix(in srgb, var(--paint) 78%, black) }

.sign { scale: var(--signs, none); transform-box: fill-box; transform-origin: 80% 0 }
.height { fill: white; font-size: 5.2px; font-weight: 700; text-anchor: middle }
.spring { fill: none; stroke: #2c383d; stroke-width: .7; stroke-linejoin: round }
