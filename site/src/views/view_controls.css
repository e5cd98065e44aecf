.view-controls { gap: 0; flex-wrap: nowrap }
.segmented { margin-right: 0.4rem }

.compass { width: 3.1rem; margin: -0.5rem 0.4rem -0.5rem -0.4rem; overflow: visible }
.compass { fill: var(--muted-foreground); font: 600 13px var(--font-sans); text-anchor: middle }
.dial { fill: var(--card); fill-opacity: 0.6; stroke: var(--border) }
.sun { fill: var(--sun) }
#bearing { margin-right: 0.6rem; line-height: 1.1; text-align: end; color: var(--muted-foreground) }
