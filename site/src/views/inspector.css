.details { display: grid; grid-template-columns: minmax(0, 1fr); gap: 0.5rem }
.details :global(h3) { margin-top: 0.6rem }
header { display: flex; align-items: center; margin: -0.3rem 0 0 -0.6rem }

.name { flex: 1; min-width: 0; padding-inline: 0.3rem; font: 600 1.25rem var(--font-heading) }
.name:not(:hover, :focus) { border-color: transparent; background: none; box-shadow: none }
