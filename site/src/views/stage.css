.stage { position: relative; aspect-ratio: 1000 / 680; user-select: none; -webkit-user-select: none }
.stage > :global(svg) { position: absolute; inset: 0; width: 100%; height: 100%; border-radius: 14px }

/* The horn has a layer of its own, so the cattle can move without its being painted again. */
.easel { overflow: visible; cursor: crosshair; touch-action: none; will-change: transform }
.easel.is-over-handle { cursor: pointer }

.horn { transition: opacity 200ms }
.horn.faded { opacity: 0.25 }
.first-line { fill: none; stroke: var(--brass); stroke-width: 11; stroke-linecap: round; stroke-linejoin: round }

.hint { margin: 0; padding-block: 9px; color: var(--faint); text-align: center }

.breath-ring { fill: none; stroke: #fff; opacity: 0.05; pointer-events: none }
.breath-ring.reached { stroke: var(--brass); opacity: 0.28 }
