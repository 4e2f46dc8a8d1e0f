@import "stet/look";

@palette { color: #e9b44c; gray: cool }

:root {
  --night: #0e1324;
  --panel: #171e35;
  --line: #2b3454;
  --ink: #f3ecdc;
  --faint: #a4acc6;
  --brass: #f3c55f;
  --next: #6ff0a8;
  --next-fill: #1d4a48;
  --font-heading: "Iowan Old Style", "Palatino Linotype", Palatino, Georgia, serif;
}

html, body { background: var(--night); color: var(--ink) }

.valve-1 { --valve: #7fdcd0 }
.valve-2 { --valve: #ffa3b8 }
.valve-3 { --valve: #b9b0ff }

/* A cow's color is on her collar, her wish and the notes that would call her. */
.cow-clover { --cow: #ff8a80 }
.cow-daisy { --cow: #ffb35c }
.cow-elsie { --cow: #fbe96b }
.cow-fern { --cow: #a5ec8a }
.cow-greta { --cow: #7fdcf5 }
.cow-annie { --cow: #a9b4ff }
.cow-bella { --cow: #f0a6f5 }

/* The picture is as large as the window allows, with the controls under it and the chart beside it. */
main {
  --picture: max(690px, (100dvh - 220px) * 1000 / 680);
  --inset: 0px;
  --chart: clamp(340px, 29vw, 460px);
  display: grid;
  grid-template-columns: minmax(0, var(--picture)) var(--chart);
  column-gap: 18px;
  padding: 0 max(18px, (100% - var(--picture) - 18px - var(--chart)) / 2) 14px;
  overflow: clip;
  min-height: 100dvh;
  align-content: start;
  background: var(--night);
  color: var(--ink);
}

.panel { grid-area: 3 / 2 / 6 }

/* A tune's notes go above the picture and the chart, or between them on a phone. The chart takes
   the width that the picture gives up, so the buttons stay where they were. */
.has-lesson { grid-template-columns: minmax(0, max(690px, (100dvh - 350px) * 1000 / 680)) minmax(var(--chart), 1fr) }
.has-lesson .lesson { grid-area: 3 / 1 / 4 / 3 }
.has-lesson .panel { grid-row: 4 / 7 }

@media (min-width: 901px) {
  main.has-lesson .panel .chart { min-height: 280px }
}

@media (max-width: 900px) {
  main, .has-lesson { grid-template-columns: minmax(0, 1fr); padding-inline: 10px }
  .panel, .has-lesson :is(.panel, .lesson) { grid-area: auto; margin-bottom: 10px }

  /* The trims end the page, and the notice that refuses one mustn't cover the other. */
  .toasts { --toasts-inset: auto 1rem 7rem auto }
}

/* A finger on the picture or the chart can't scroll. A tall window always shows something else, and
   a wide one has a gap between the two. The rest keep a band clear at the left, and at the right
   too if the chart can spare it. */
@media (max-width: 900px) and (min-aspect-ratio: 4 / 5) {
  main { --inset: 38px }
  main .chart { margin-inline-end: clamp(0px, 100vw - 400px, 24px) }
}
