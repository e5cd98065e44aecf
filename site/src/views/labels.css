.label { font-size: 14px; font-weight: 700; text-anchor: middle }
.label text { fill: #173521; stroke: rgb(255 255 255 / 0.88); stroke-width: 0.28em }
.label text { stroke-linejoin: round; paint-order: stroke }
.label rect { fill: none }
.note { font-size: 0.92em; font-weight: 500 }

.culprit text, .short text { fill: white; stroke: none }
.culprit rect { fill: rgb(38 42 88 / 0.9) }
.short rect { fill: rgb(190 48 38 / 0.92) }

@container (max-width: 600px) {
  .label { font-size: 20px }
}
