.label {
  font-size: 13px;
  font-weight: 700;
  text-anchor: middle;
  fill: #173521;
  stroke: rgb(255 255 255 / 0.88);
  stroke-width: 0.28em;
  stroke-linejoin: round;
  paint-order: stroke;
}

.note { font-size: 0.92em; font-weight: 500 }
.culprit { fill: white; stroke: #2b3060; stroke-width: 0.45em }
.short { fill: white; stroke: #c2352b; stroke-width: 0.45em }

@container (max-width: 600px) {
  .label { font-size: 20px }
}
