.set-up {
  display: flex;
  flex-wrap: wrap;
  align-items: center;
  gap: 0.4rem 1rem;
  padding: 0.5rem 1rem;
  background: var(--set-up);
  color: white;
}

h2 { display: flex; align-items: center; gap: 0.4rem; margin-inline-end: auto; font-size: 0.8rem; color: inherit }
button { background: var(--card); color: var(--foreground) }
