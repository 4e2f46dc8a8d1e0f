.panel { position: relative; display: flex; flex-direction: column; gap: 10px; padding: 12px 14px; border-radius: 14px; background: var(--panel) }
.readout { display: flex; align-items: center; gap: 10px; height: 50px; white-space: nowrap }
.readout button { margin-inline-start: auto }
h2 { margin: 0; font: italic 700 1.3rem / 1.25 var(--font-heading) }
p { margin: 0; color: var(--faint); font-size: 0.8rem; font-variant-numeric: tabular-nums; line-height: 1.3 }
.playing { min-width: 2em; color: var(--brass); font: 700 2.3rem / 1 var(--font-heading) }
