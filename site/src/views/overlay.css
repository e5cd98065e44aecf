text { text-anchor: middle; dominant-baseline: central; font-variant-numeric: tabular-nums }

/* Otherwise tiny digits are rounded up to whole pixels, and take up the gaps between them. */
@container (max-width: 600px) { text { text-rendering: geometricPrecision } }

.rim { fill: #5f4f33 }
.numbers { font-weight: 600; fill: #2a2530 }
.on-dark { fill: white }

.cursor { fill: rgb(255 255 255 / 0.25); stroke: #2a2530; stroke-width: 1.5 }
.ghost-column { fill: rgb(190 170 250 / 0.4); stroke: #4a2c91; stroke-linejoin: round }
.selected { fill: none; stroke: #4a2c91; stroke-width: 2.5 }
.selected-building { fill: rgb(74 44 145 / 0.14); stroke: #4a2c91; stroke-width: 1.3; stroke-linejoin: round }

/* A wash would make a roof's color read as more headroom than it has. */
.clear { fill: none; stroke-width: 1.6 }
.behind { fill: none; stroke-opacity: 0.45; stroke-dasharray: 3 3 }
