.totals { display: grid; gap: 0.6rem }
.headline { display: flex; justify-content: space-between; gap: 1rem }
.figure { font: 600 1.75rem/1.25 var(--font-heading); white-space: nowrap }
small, dt { color: var(--muted-foreground) }

.mix { display: flex; height: 0.6rem; border-radius: 1rem; overflow: hidden; background: var(--border) }
.mix :global(.swatch) { height: 100%; border-radius: 0; box-shadow: none }

.uses { display: flex; justify-content: space-between; margin: 0 }
dt { display: flex; align-items: center; gap: 0.35rem; font-size: 0.8rem }
dd { margin: 0; font-weight: 600; font-variant-numeric: tabular-nums }
