.tunes { z-index: 1; grid-column: 1 / -1; display: flex; align-items: center; gap: 2px; padding-bottom: 8px }
.tunes span { margin-inline-end: 10px; color: var(--faint); font: italic 1.05rem var(--font-heading) }
.tunes button[aria-pressed="true"] { background: #2b365c; color: var(--brass) }

/* Its height doesn't depend on what it says, so that nothing moves under a pen or a finger. */
.lesson {
  z-index: 1;
  display: grid;
  grid-template: "row row row" 68px "listen fitting offer" 38px / auto minmax(0, 1fr) minmax(0, 1.2fr);
  align-items: center;
  column-gap: 12px;
  margin-bottom: 10px;
  padding: 8px 12px 6px;
  border-radius: 14px;
  background: var(--panel);
}

p { margin: 0; color: var(--faint); font-size: 0.85rem; line-height: 1.2 }
.listen { grid-area: listen; width: 5.6rem }
.fitting { grid-area: fitting }
.is-finished { color: var(--brass); font: italic 700 1rem / 1.15 var(--font-heading) }
.offer { grid-area: offer; display: flex; align-items: center; justify-content: flex-end; gap: 12px; height: 100%; border-radius: 7px }
.offer p { color: var(--ink) }
.offer button { flex: none }

.tune-notes { position: relative; grid-area: row; align-self: stretch; display: flex; gap: 2px; margin: 0; padding: 0; overflow: auto hidden; border-radius: 7px; list-style: none; scrollbar-width: thin }

.tune-note {
  display: grid;
  flex: 1 0 38px;
  grid-template-rows: 20px 18px 14px;
  place-items: center;
  align-content: center;
  max-width: 64px;
  margin: 0;
  border-radius: 7px;
  background: #1f2845;
  font-size: 0.88rem;
  line-height: 1;
  white-space: nowrap;
}

.tune-note.is-long:not(:last-child) { margin-inline-end: 6px }
.tune-note small { color: var(--ink); font-size: 0.62rem }
.fingers { display: flex; align-items: center; font-size: 0.7rem }
.fingers kbd { min-width: 15px; margin-inline: 1px; padding: 1px 0; border-color: #4a5683; background: none; color: var(--ink); font-size: 0.7rem; line-height: 1.1; text-align: center }
.fingers b { color: var(--valve) }

.tune-note[aria-current] { background: var(--next-fill); box-shadow: inset 0 0 0 2px var(--next) }
.tune-note.is-heard { background: #6b5420; box-shadow: inset 0 0 0 2px var(--brass) }

.is-missing { outline: 1px dashed #ff8a80; outline-offset: -1px; background: none }
.is-missing .pitch { color: var(--faint); text-decoration: line-through }
.is-missing small { color: #ff8a80 }

@media (max-width: 900px) {
  .lesson { grid-template: "row row" 64px "fitting listen" 52px "offer offer" 38px / minmax(0, 1fr) auto; padding-inline: 10px }
  p { font-size: 0.8rem }
  .offer { justify-content: space-between }
}

@media (max-width: 700px) {
  .tunes { justify-content: space-between; padding-bottom: 6px }
  .tunes span { max-width: 3.8em; margin: 0; flex: none; font-size: 0.85rem; line-height: 1.1 }
  .tunes button { flex: 0 1 auto; height: 38px; padding: 0 6px; font-size: 0.76rem; line-height: 1.15; white-space: normal }
}
