.stage { container-type: size; display: grid; height: 100%; overflow: auto }

/* The frame is the largest box of the picture's shape that fits the stage. */
.frame {
  position: relative;
  width: min(100cqw, 100cqh * 10 / 7 - 1px);
  aspect-ratio: 10 / 7;
  margin: auto;
}

.frame :global(canvas), svg { position: absolute; inset: 0; width: 100%; height: 100% }
svg { touch-action: none; user-select: none; cursor: crosshair }
svg :global(*) { pointer-events: none }
.inspecting svg { cursor: grab }

.zoomed .frame { width: max(180cqw, 850px) }
.zoomed.inspecting svg { touch-action: auto }

svg:focus { outline: 0 }
svg:focus-visible { outline: 2px solid var(--ring); outline-offset: -2px; border-radius: var(--radius) }
