svg { width: 100%; max-width: 28rem; overflow: visible }
rect { shape-rendering: crispEdges }
text { font-size: 10px; text-anchor: middle; fill: var(--muted-foreground) }
line { stroke: var(--foreground) }

.shade { fill: light-dark(#c5c8dd, #3a3f63) }
.sun { fill: var(--sun) }
.short { fill: var(--short) }
