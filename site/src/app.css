.app {
  display: grid;
  grid-template:
    "header header header" auto
    "tools model findings" minmax(0, 1fr)
    "tools sky findings" auto / 12.5rem minmax(0, 1fr) 21.5rem;
  height: 100dvh;
}

header {
  grid-area: header;
  display: flex;
  flex-wrap: wrap;
  align-items: center;
  gap: 0.4rem 1.25rem;
  padding: 0.5rem 1rem;
  border-bottom: 1px solid var(--border);
}

header .end { gap: 0; margin-inline-start: auto }
h1 { display: flex; align-items: center; gap: 0.5rem }
h1 :global(svg) { color: var(--sun) }

main {
  grid-area: model;
  display: grid;
  grid-template: auto minmax(0, 1fr) auto / minmax(0, 1fr);
  background: linear-gradient(light-dark(#dce8f0, #1b2233), light-dark(#f7efe0, #2a2622) 75%);
}

main.setting-up { grid-template-rows: auto auto minmax(0, 1fr) auto; box-shadow: inset 0 0 0 3px var(--set-up) }

.bar { display: flex; flex-wrap: wrap; align-items: center; justify-content: space-between; gap: 0.3rem 1rem; padding: 0.5rem 1rem }
.model { margin: 0; padding: 0 }

.findings { grid-area: findings; overflow-y: auto; overflow-wrap: anywhere; border-left: 1px solid var(--border); position: relative }
.findings > :global(section) { padding: 0.9rem 1rem }
.findings > :global(section + section) { border-top: 1px solid var(--border) }

@media (max-width: 1050px) {
  .app { grid-template: "header" "model" "tools" "sky" "findings" / minmax(0, 1fr); height: auto }
  header { gap: 0.3rem 0.2rem }
  h1 { margin-inline-end: 1rem }
  .model { height: min(76vw, 70vh) }
  .findings { border-left: 0; border-top: 1px solid var(--border) }
}
