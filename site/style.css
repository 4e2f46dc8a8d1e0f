@import "stet/look";

@palette { color: #e9b44c; gray: cool }

:root {
  --night: #0e1324;
  --panel: #171e35;
  --line: #2b3454;
  --ink: #f3ecdc;
  --faint: #a4acc6;
  --brass: #f3c55f;
  --font-heading: "Iowan Old Style", "Palatino Linotype", Palatino, Georgia, serif;
}

body { background: var(--night); color: var(--ink) }

.valve-1 { --valve: #7fdcd0 }
.valve-2 { --valve: #ffa3b8 }
.valve-3 { --valve: #b9b0ff }

h1 { color: var(--brass); font-size: 1.7rem; font-style: italic; white-space: nowrap }

.stage { position: relative; aspect-ratio: 1000 / 680; user-select: none; max-width: 1000px }
.stage > svg { position: absolute; inset: 0; width: 100%; height: 100%; border-radius: 14px }
