h2 { margin-bottom: 0.4rem }

.place {
  display: grid;
  grid-template-columns: minmax(0, 1fr) auto;
  gap: 0 0.5rem;
  width: calc(100% + 1rem);
  margin-inline: -0.5rem;
  padding: 0.3rem 0.5rem;
  border-radius: var(--radius);
  text-align: start;
}

.place:hover { background: var(--accent) }
.name { display: flex; align-items: center; gap: 0.4rem; overflow-wrap: anywhere }
.short, .short small { color: var(--short) }
small { color: var(--muted-foreground); text-align: end; font-size: 0.78rem }

.gauge { grid-column: 1 / -1; display: grid; grid-template-columns: 1fr 7.6rem; align-items: center }
.track { position: relative; height: 0.4rem; border-radius: 1rem; background: var(--border) }
.fill { display: block; height: 100%; border-radius: 1rem; background: var(--sun) }
.short .fill { background: var(--short) }
.tick { position: absolute; inset-block: -3px; width: 2px; margin-left: -1px; background: var(--foreground) }

.minimum { display: grid; grid-template-columns: 7.2rem minmax(0, 1fr) 5rem; align-items: center; gap: 0.4rem; min-height: 1.7rem }
.minimum :global(input) { width: 100%; min-width: 0; margin: 0 }
.minimum output { text-align: end; white-space: nowrap }
