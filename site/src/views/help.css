.help { width: 54rem; max-width: calc(100vw - 2rem) }
.sides { display: flex; flex-wrap: wrap; gap: 1rem 2.5rem }
.sides > div { flex: 1 1 16rem }
.sides > div:first-child { flex-grow: 9 }

h2 { font: 600 1.4rem var(--font-heading); letter-spacing: 0; text-transform: none; color: inherit; outline: 0 }
h3 { margin-top: 1rem }
p { margin-top: 0.35rem }
