.chart {
  display: grid;
  flex: 1;
  grid-template: ". . heads" auto "strength keys pad" 1fr / auto auto minmax(0, 1fr);
  gap: 3px 4px;
  min-height: 330px;
  user-select: none;
  -webkit-user-select: none;
}

.heads, .pad { display: grid; grid-auto-flow: column; grid-auto-columns: minmax(0, 1fr); gap: 3px }
.heads { grid-area: heads }
.head { display: flex; justify-content: center; gap: 2px; border-bottom: 2px solid transparent; color: var(--faint); font-size: 0.8rem }
.head b { color: var(--valve) }
.head.current { border-color: var(--brass); color: var(--ink) }

.strength { grid-area: strength; display: flex; justify-content: space-between; writing-mode: vertical-rl; rotate: 180deg; color: var(--faint); font-size: 0.75rem; line-height: 1.2 }
.keys { grid-area: keys; display: grid; grid-auto-rows: 1fr; gap: 3px; place-items: center }
.keys kbd { width: 20px; padding: 0; border-color: var(--line); background: none; color: var(--faint); font-size: 0.7rem; text-align: center }

.pad { grid-area: pad; cursor: pointer; touch-action: none }
.column { display: flex; flex-direction: column-reverse; gap: 3px; margin: 0; padding: 0; list-style: none }

.note {
  position: relative;
  display: flex;
  flex: 1 1 0;
  align-items: center;
  gap: 6px;
  min-height: 0;
  margin: 0;
  padding-inline: 6px 10px;
  border-radius: 7px;
  background: #1f2845;
  font-variant-numeric: tabular-nums;
  line-height: 1.1;
  white-space: nowrap;
  transition: background 250ms, box-shadow 250ms;
}

.current .note { background: #2b365c }
.note small { color: var(--faint); font-size: 0.72rem }
.hertz { margin-inline-start: auto }

.note-name { min-width: 40px; padding-block: 3px; border-radius: 12px; text-align: center }
.calls { background: var(--cow); color: var(--night) }

@media (hover: hover) {
  .column .note:hover { background: #3a4777 }
}

.pad .column .note[aria-current] { outline: 2px solid var(--next); outline-offset: -1px; background: var(--next-fill); transition: none }
.pad .column .note.sounding { background: var(--brass); color: var(--night); box-shadow: 0 0 18px rgb(243 197 95 / 0.55); transition: none }
.note.sounding small { color: inherit }

.is-crowded .note { flex-direction: column; justify-content: center; gap: 0; padding: 0; font-size: 0.8rem }
.is-crowded .note small { font-size: 0.62rem }
.is-crowded .note-name { min-width: 78%; padding-block: 1px }
.is-crowded .hertz { display: none }

@media (pointer: coarse) {
  .chart:not(.has-tune) .keys { display: none }
}
