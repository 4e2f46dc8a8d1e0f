.metal-brass { --edge: #40230a; --bounce: #d19434; --shade: #92570f; --body: #d9a02f; --sheen: #f8d570; --glint: #fffbe4 }
.metal-copper { --edge: #3d1608; --bounce: #d27c48; --shade: #8a3c18; --body: #cf7640; --sheen: #f3ae7d; --glint: #fff0e0 }
.metal-silver { --edge: #232b36; --bounce: #b4bfcb; --shade: #697788; --body: #b2becb; --sheen: #e2e9f0; --glint: #fff }
.metal-steel { --edge: #1b212a; --bounce: #7f8b99; --shade: #4b5766; --body: #7f8d9d; --sheen: #b3bfcc; --glint: #eef3f8 }

.band-shadow { fill: rgb(12 14 36 / 0.3) }
.band-edge { fill: var(--edge) }
.band-bounce { fill: var(--bounce) }
.band-shade { fill: var(--shade) }
.band-body { fill: var(--body) }
.band-sheen { fill: var(--sheen) }
.band-glint { fill: var(--glint) }

.air { display: none; fill: none; stroke: #fff; stroke-width: 5; stroke-linecap: round; stroke-dasharray: 0 26; opacity: 0.9 }
.has-air .air { display: inline; animation: flow 160ms linear infinite }
@keyframes flow { to { stroke-dashoffset: -26 } }

.waves path { pointer-events: none; fill: none; stroke: #ffe9a6; stroke-width: 3; stroke-linecap: round; animation: spread 1s linear infinite }
@keyframes spread { to { opacity: 0; transform: translateX(120px) scale(2.2) } }

@media (prefers-reduced-motion: reduce) {
  .has-air .air, .waves path { pointer-events: none; animation-play-state: paused }
}

.mouthpiece { fill: url(#plating); stroke: #232b36; stroke-width: 1.2 }
.rim { fill: #ffe9a6; stroke: #5c360c; stroke-width: 1.2 }
.throat { fill: url(#throat) }

.bar { stroke: #cfd8e2; stroke-width: 7 }
.brace circle { fill: url(#plating); stroke: #232b36; stroke-width: 1.2 }
.brace .arrows { fill: none; stroke: #232b36; stroke-width: 2.2; stroke-linecap: round; stroke-linejoin: round }

.case { fill: url(#plating); stroke: #232b36; stroke-width: 1.4 }
.cap { fill: #1e2438; stroke: var(--valve); stroke-width: 2.5; transition: fill 60ms }
.casing text { fill: var(--valve); font-size: 17px; font-weight: 700; text-anchor: middle }
.casing.down .cap { fill: var(--valve) }
.casing.down text { fill: #151a2b }
