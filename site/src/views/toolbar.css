/* A bell may stick out of the picture, and mustn't cover the buttons. */
header { z-index: 1; grid-column: 1 / -1; display: flex; flex-wrap: wrap; align-items: center; gap: 0 20px; padding-block: 8px }
h1 { margin: 0; color: var(--brass); font-size: 1.8rem; font-style: italic; white-space: nowrap }
.samples, .tools { display: flex; align-items: center; gap: 2px }
.tools { margin-inline-start: auto }

@media (max-width: 700px) {
  header { gap: 0; padding-block: 4px }
  h1 { font-size: 1.45rem }
  .samples { order: 1; width: 100%; justify-content: space-between }
  .samples button { flex-shrink: 1; height: auto; padding-inline: 4px; line-height: 1.1; white-space: normal }
}
