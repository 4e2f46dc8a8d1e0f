.keyboard { display: block; width: 100% }
.ivory { fill: #c9cbd6 }
.ebony { fill: var(--night) }
.crack { stroke: var(--night); stroke-width: 0.6 }
.ready { fill: var(--brass) }
.other { fill: #7c87b0 }
.needle { fill: #ff8a3d }
text { fill: var(--faint); font-size: 9px }
