.toolbox {
  grid-area: tools;
  display: grid;
  align-content: start;
  gap: 1.2rem;
  padding: 0.9rem 0.75rem;
  overflow-y: auto;
  border-right: 1px solid var(--border);
}

.group { display: grid; align-content: start; gap: 0.2rem }
.group h2 { margin-bottom: 0.25rem }
.group p { margin-top: 0.5rem }
.group :global(input), .segmented { width: 100%; min-width: 0; margin: 0 }
.segmented button { flex: 1; padding-inline: 0 }
.pair { display: grid; grid-template-columns: 1fr auto; gap: 0.2rem }

.tool {
  display: flex;
  align-items: center;
  justify-content: start;
  gap: 0.55rem;
  padding: 0.45rem 0.6rem;
  border: 1px solid var(--border);
  border-radius: var(--radius);
  background: var(--card);
  font-weight: 500;
}

.tool span { flex: 1; text-align: start }
.tool:hover { background: var(--accent) }
.tool[aria-pressed="true"] { background: var(--foreground); color: var(--background) }
.mode[aria-pressed="true"] { background: var(--set-up); color: white }

@media (max-width: 1050px) {
  .toolbox { grid-template-columns: 1fr 1fr; gap: 0.8rem 1rem; padding-inline: 1rem; border-right: 0 }
  .toolbox > .tool { grid-column: 1 / -1 }
  .grounds { grid-column: 1 / -1; display: flex; flex-wrap: wrap }
  .grounds h2 { width: 100% }
}
