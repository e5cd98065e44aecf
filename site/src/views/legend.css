.legend { display: flex; flex-wrap: wrap; justify-content: center; gap: 0.4rem 2rem; padding: 0 1rem 0.4rem }

/* Its height is fixed, so that the model doesn't move under the pointer as the words change. */
#readout { width: 100%; height: 1lh; overflow: hidden; text-align: center; font-weight: 500 }

figure { display: flex; font-size: 0.72rem; color: var(--muted-foreground) }
figcaption { margin: 0 0.6rem 0 0; font-size: 0.75rem; line-height: 0.7rem }
figure div { width: 1.05rem; text-align: center; white-space: nowrap }
figure .band { width: 2.4rem }
figure :global(.swatch) { display: block; width: 100%; height: 0.65rem; border-radius: 0; box-shadow: none }

@media (max-width: 600px) {
  #readout { height: 2lh }
}
