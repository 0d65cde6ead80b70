.range-bar { display: block; width: 100%; height: var(--bar-height, 1.1rem); shape-rendering: crispEdges }
.track { fill: var(--border); opacity: .6 }
.stretch { fill: var(--method) }
.stretch.level { fill: color-mix(in srgb, var(--muted-foreground) 55%, var(--card)) }
line { stroke: var(--foreground); stroke-width: 2; vector-effect: non-scaling-stroke }
