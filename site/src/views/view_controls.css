.view-controls { gap: 0; flex-wrap: nowrap }
.segmented { margin-right: 0.4rem }

.compass { position: absolute; top: 0; right: 0.75rem; width: clamp(3.2rem, 6vw, 5rem); pointer-events: none }
.compass { fill: var(--muted-foreground); font: 600 11px var(--font-sans); text-anchor: middle }
.dial { fill: var(--card); fill-opacity: 0.6; stroke: var(--border) }
.sun { fill: var(--sun) }
