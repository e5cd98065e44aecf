.sky {
  grid-area: sky;
  display: flex;
  flex-wrap: wrap;
  gap: 0.75rem 1.5rem;
  padding: 0.7rem 1rem 0.8rem;
  border-top: 1px solid var(--border);
}

.control { flex: 1 1 8.5rem; min-width: 0; display: grid; grid-template: auto auto 2.1rem / minmax(0, 1fr); gap: 0.2rem 0.8rem }
.control p { display: flex; align-items: baseline; gap: 0.4rem; white-space: nowrap }
.control small { color: var(--muted-foreground); overflow: hidden; text-overflow: ellipsis }
.control :global(input), .control select, .segmented { width: 100%; min-width: 0; min-height: 0; margin: 0 }
.segmented button { flex: 1; padding-inline: 0 }

.time { flex: 2 1 12rem; grid-template-columns: auto minmax(0, 1fr) }
.time button { grid-area: 1 / 1 / 4; align-self: center; width: 2.75rem; height: 2.75rem; border-radius: 50% }

.sun-path { width: calc(100% - 16px); height: 100%; margin-inline: 8px; overflow: visible }
.sun-path * { vector-effect: non-scaling-stroke; stroke: var(--sun) }
.sun-path polygon { fill: color-mix(in srgb, var(--sun) 22%, transparent) }
.sun-path path { stroke-width: 11; stroke-linecap: round }

@media (max-width: 600px) {
  .time { flex-basis: 100% }
}
