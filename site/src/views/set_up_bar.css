.set-up {
  display: flex;
  flex-wrap: wrap;
  align-items: center;
  gap: 0.4rem 1rem;
  padding: 0.5rem 1rem;
  background: var(--set-up);
  color: white;
}

h2 { display: flex; align-items: center; gap: 0.4rem; margin-inline-end: auto; font-size: 0.8rem; color: inherit }
button { background: var(--card); color: var(--foreground) }

label { display: flex; align-items: center; gap: 0.4rem; margin: 0; color: inherit }
input { height: 1.8rem; min-height: 0; padding: 0 0.4rem; background: var(--card); color: var(--foreground) }
.degrees { width: 3.2rem; text-align: end }
.title { flex: 1 1 10rem; max-width: 22rem }
.title input { flex: 1; width: 0; min-width: 0 }

@media (max-width: 600px) {
  label { order: 1 }
}
