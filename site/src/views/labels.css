.label { font-weight: 700; text-anchor: middle; fill: #173521 }
.note { font-size: 0.92em; font-weight: 500 }

text { stroke: rgb(255 255 255 / 0.9); stroke-width: 0.28em; stroke-linejoin: round; paint-order: stroke }
rect { fill: rgb(38 42 88 / 0.9) }

.tone-short text { fill: #c2221a; stroke: white; stroke-width: 0.36em }
.tone-culprit text { fill: white; stroke: none }
