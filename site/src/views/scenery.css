.stars, .tufts, .daisies, .buttercups { fill: none; stroke-linecap: round }
.stars { stroke: #dfe6ff; stroke-width: 2; opacity: 0.55 }
.moon { fill: #fff2cf }
.snow { fill: #f7cfc9; opacity: 0.85 }
.ridge { fill: #4d5580 }
.hill { fill: #3c6158 }
.tree { fill: #22403f }
.wall { fill: #6d3a2c }
.roof { fill: none; stroke: #2d2430; stroke-width: 5; stroke-linecap: round; stroke-linejoin: round }
.windows { fill: #ffd980 }
.swath { fill: #d5d77a; opacity: 0.1 }
.tufts { stroke: #24502f; stroke-width: 1.4; opacity: 0.55 }
.daisies { stroke: #f5efe4; stroke-width: 3.5; opacity: 0.8 }
.buttercups { stroke: #f6d35a; stroke-width: 3; opacity: 0.8 }
