.cattle { will-change: transform }

.cow { --coat: #f7f0e4; --patch: #34303a; --stride: 620ms }
.cow-daisy { --coat: #c98a4b; --patch: #f7ecd9; --stride: 700ms }
.cow-elsie { --patch: #9a4f2a; --stride: 660ms }
.cow-fern { --coat: #b5a598; --patch: #6f6058 }
.cow-greta { --coat: #a4532d; --patch: #f7ecd9; --stride: 820ms }
.cow-annie { --stride: 680ms }
.cow-bella { --coat: #e3bd85; --patch: #b07a3e; --stride: 780ms }
.cow.is-trotting { --stride: 340ms }

.ground { fill: rgb(14 40 28 / 0.35) }
.coat { fill: var(--coat) }
.patch, .ears { fill: var(--patch) }
.is-far .coat { fill: color-mix(in srgb, var(--coat) 72%, #2a2440) }
.hoof { fill: #33272a }
.udder { fill: #f0aaa4; stroke: #f0aaa4; stroke-width: 3; stroke-linecap: round }
.tail { fill: none; stroke: var(--patch); stroke-width: 4.5; stroke-linecap: round }
.throat { stroke: color-mix(in srgb, var(--coat) 88%, #2a2440); stroke-width: 28; stroke-linecap: round }
.collar { fill: none; stroke: var(--cow); stroke-width: 5; stroke-linecap: round }
.cowbell { fill: var(--brass); stroke: #6b420e; stroke-width: 1.2; stroke-linejoin: round }
.horns { fill: #fff3d0 }
.muzzle { fill: #f3b5ac }
.eyes, .nostrils { stroke: #241c24; stroke-width: 4.6; stroke-linecap: round }
.nostrils { stroke: #a8635f; stroke-width: 3.4 }

.figure { transition: scale 250ms }
.figure.faces-left { scale: -1 1 }
.neck, .face { transition: rotate 500ms }
.is-grazing .neck { rotate: 92deg }
.is-grazing .face { rotate: -84deg }
.is-listening .face { rotate: -12deg }

:is(.is-approaching, .is-leaving, .is-trotting) .leg { animation: step var(--stride) ease-in-out infinite alternate }
.cow .leg.steps-first { animation-direction: alternate-reverse }
@keyframes step { from { rotate: -16deg } to { rotate: 16deg } }

.is-all-home .face { animation: sway 600ms ease-in-out 24 alternate }
@keyframes sway { from { rotate: -12deg } to { rotate: 12deg } }

text { font-weight: 700; text-anchor: middle }
.wish path { fill: var(--cow); stroke: rgb(14 19 36 / 0.5) }
.wish text { fill: var(--night); font-size: 16px }
.title { fill: var(--ink); font: italic 700 18px var(--font-heading) }

.tally {
  position: absolute;
  top: 10px;
  right: 10px;
  display: flex;
  align-items: center;
  gap: 12px;
  padding: 4px 12px;
  border-radius: 12px;
  background: rgb(14 19 36 / 0.6);
  font-size: 0.85rem;
  pointer-events: none;
}

.tally.is-aside { top: auto; bottom: 10px }
.tally p { margin: 0 }
.tally button { pointer-events: auto }
.tally.is-all-home { padding: 8px 8px 8px 16px; background: rgb(14 19 36 / 0.85); color: var(--brass); font: italic 700 1.25rem var(--font-heading) }
.tally.is-all-home button { font: 500 0.85rem var(--font-sans) }

@media (max-width: 600px), (max-height: 420px) {
  .wish { scale: 1.6 }
  .title { font-size: 26px }
  .tally { top: 4px; right: 4px; padding: 1px 8px; font-size: 0.72rem }
  .tally.is-all-home { font-size: 0.9rem }
}

@media (prefers-reduced-motion: reduce) {
  .cattle .cow :is(.leg, .face) { animation: none }
}
