.controls {
  z-index: 1;
  display: flex;
  flex-wrap: wrap;
  gap: 8px 16px;
  padding: 11px 16px;
  border-radius: 14px;
  background: var(--panel);
}

.controls > * { display: grid; flex: 100 1 120px; grid-template-rows: auto 1fr; align-items: center; gap: 4px; min-height: 60px }
.controls > .valves { flex-basis: 378px }

/* The trims are stacked beside the flare, or side by side under it if they have a row to themselves. */
.controls > .trims { display: flex; flex: 1 1 104px; flex-wrap: wrap; justify-content: end; min-height: 0 }
.trims button { min-width: 104px }

.name { display: flex; justify-content: space-between; font-size: 0.85rem; font-weight: 600 }
output, p { margin: 0; color: var(--faint); font-size: 0.85rem; font-weight: 400; font-variant-numeric: tabular-nums }
input { width: 100%; accent-color: var(--brass) }

/* The thumb's middle stops half its width from each end. */
.slide input, .track { grid-area: 2 / 1 }
.track { position: relative; margin-inline: 8px; pointer-events: none }
.slide-mark { position: absolute; width: 24px; height: 24px; translate: -50% -50%; border: 2px solid var(--next); border-radius: 50% }

.buttons { display: flex; flex-wrap: wrap; gap: 6px }
.valve { display: flex; border: 1px solid var(--line); border-radius: 18px }
.valve button { display: flex; align-items: center; height: 34px; border-radius: 17px; cursor: pointer }
.press { gap: 6px; padding: 0 2px 0 4px; font-size: 0.82rem; white-space: nowrap }
.press b { display: grid; place-items: center; width: 26px; height: 26px; border: 2px solid var(--valve); border-radius: 50%; color: var(--valve) }
.press[aria-pressed="true"] b { background: var(--valve); color: var(--night) }
.valve:has([aria-pressed="true"]) { border-color: var(--valve) }
.remove { padding: 0 7px 0 4px; color: var(--faint) }
.remove:hover { color: var(--ink) }

/* Until there's a third valve, its room keeps the trims in the row under a tune's smaller picture. */
@media (min-width: 901px) {
  .controls > .valves:not(:has(.valve-3)) { flex-basis: 260px }
}
