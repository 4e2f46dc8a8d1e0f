figure { position: relative; margin: 0; padding-top: 8px; border-top: 1px solid var(--line) }
figcaption { position: absolute; top: 5px; margin: 0; color: var(--faint); font-size: 0.8rem }
b { color: var(--ink); font-variant-numeric: tabular-nums }
svg { display: block; width: 100%; margin-top: 8px }
.own { fill: var(--brass) }
.added { fill: #e8764a; stroke: #e8764a; stroke-width: 1.5 }
