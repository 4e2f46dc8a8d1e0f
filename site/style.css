@import "stet/look";

@palette { color: #e9b44c; gray: cool }

:root {
  --night: #0e1324;
  --panel: #171e35;
  --line: #2b3454;
  --ink: #f3ecdc;
  --faint: #a4acc6;
  --brass: #f3c55f;
  --font-heading: "Iowan Old Style", "Palatino Linotype", Palatino, Georgia, serif;
}

html, body { background: var(--night); color: var(--ink) }

.valve-1 { --valve: #7fdcd0 }
.valve-2 { --valve: #ffa3b8 }
.valve-3 { --valve: #b9b0ff }

/* A cow's color is on her collar, her wish and the notes that would call her. */
.cow-clover { --cow: #ff8a80 }
.cow-daisy { --cow: #ffb35c }
.cow-elsie { --cow: #fbe96b }
.cow-fern { --cow: #a5ec8a }
.cow-greta { --cow: #7fdcf5 }
.cow-annie { --cow: #a9b4ff }
.cow-bella { --cow: #f0a6f5 }

/* The picture is as large as the window allows, with the controls under it and the chart beside it. */
main {
  display: grid;
  grid-template-columns: minmax(0, max(690px, (100dvh - 200px) * 1000 / 680)) clamp(340px, 29vw, 460px);
  justify-content: center;
  column-gap: 18px;
  padding: 0 18px 14px;
  overflow: clip;
  min-height: 100dvh;
  align-content: start;
  background: var(--night);
  color: var(--ink);
}

.panel { grid-area: 2 / 2 / 5 }

@media (max-width: 900px) {
  main { grid-template-columns: minmax(0, 1fr); padding-inline: 10px }
  .panel { grid-area: auto; margin-bottom: 10px }
}
