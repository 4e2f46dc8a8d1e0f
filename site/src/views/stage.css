/* It fits the window, even with a phone's bars showing, and leaves the band at each side clear. */
.stage {
  position: relative;
  justify-self: center;
  width: min(100% - 2 * var(--inset), (100svh - 24px) * 1000 / 680);
  aspect-ratio: 1000 / 680;
  user-select: none;
  -webkit-user-select: none;
}

.stage > :global(svg) { position: absolute; inset: 0; width: 100%; height: 100%; border-radius: 14px }

/* The horn has a layer of its own, so the cattle can move without its being painted again. */
.easel { overflow: visible; cursor: crosshair; touch-action: none; will-change: transform }
.easel.is-over-handle { cursor: pointer }
.front { pointer-events: none; will-change: transform }

/* A bell may stick out of the picture, where a finger is there to scroll. */
@media (any-pointer: coarse) {
  .horn { pointer-events: none }
}

.horn { transition: opacity 200ms }
.horn.faded { opacity: 0.25 }
.first-line { fill: none; stroke: var(--brass); stroke-width: 11; stroke-linecap: round; stroke-linejoin: round }

.hint { margin: 0; padding-block: 9px; color: var(--faint); font-size: 0.92rem; text-align: center }

.slide-place { fill: none; stroke: var(--next); stroke-width: 4 }

.breath-ring { fill: none; stroke: #fff; opacity: 0.05; pointer-events: none }
.breath-ring.reached { stroke: var(--brass); opacity: 0.28 }

.invitation path { fill: none; stroke: var(--brass); stroke-width: 3; stroke-linecap: round; stroke-dasharray: 1; animation: scribble 2s ease-in-out 3 }
.invitation text { fill: var(--ink); font: italic 21px var(--font-heading) }
@keyframes scribble { from { stroke-dashoffset: 1 } 70% { stroke-dashoffset: 0 } }

/* The hint keeps its height as it changes, so that nothing moves under a finger. */
@media (max-width: 1100px) {
  .hint { display: grid; place-items: center; height: 44px; padding: 0; font-size: 0.82rem; line-height: 1.25 }
}

@media (max-width: 600px), (max-height: 420px) {
  .invitation { translate: 0 40px }
  .invitation text { font-size: 34px }
}

@media (prefers-reduced-motion: reduce) {
  .invitation path { animation: none }
}
