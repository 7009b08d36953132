path { fill: none; stroke-linecap: round; stroke-linejoin: round; transition: opacity 150ms }

.sight { stroke: white; stroke-width: 2.2; opacity: .6 }
.blocked { stroke: #14482a; stroke-width: 4.5; stroke-dasharray: .1 10 }
.arrowhead { fill: #14482a; stroke: #fffc; stroke-width: 2; pointer-events: none }
.sight.lit { stroke: #fff7c4; stroke-width: 5; opacity: 1 }
.has-viewer .sight:not(.lit) { opacity: .25 }
