.stage-well {
  --tallest: clamp(20rem, 100dvh - 31rem, 46rem);
  --ruler-height: 1.45rem;
  display: grid;
  grid-template-columns: 100%;
  place-items: center;
  padding-bottom: calc(var(--rulers) * var(--ruler-height) + 3px);
}

@media (pointer: coarse) { .stage-well { --ruler-height: 1.9rem; } }

.stage {
  position: relative;
  width: min(100%, var(--tallest) * var(--ratio));
  aspect-ratio: var(--ratio);
  isolation: isolate;
  user-select: none;
}

.gate { position: absolute; inset: 0; overflow: hidden; }

.frame {
  outline: 1px dashed #fffc;
  outline-offset: 2px;
  pointer-events: none;
}

.caption {
  position: absolute;
  color: #fff;
  font-size: 0.6875rem;
  font-weight: 600;
  text-shadow: 0 0 4px #000;
  white-space: nowrap;
  pointer-events: none;
}

.frame .caption { top: 0.25rem; left: 0.45rem; max-width: 90%; overflow: hidden; }

.outline {
  box-shadow: inset 0 0 0 1.5px var(--tint);
  pointer-events: none;
}

.outline.selected { box-shadow: inset 0 0 0 2.5px var(--tint); }

/* This dims whatever the selected version leaves out. */
.shade { box-shadow: 0 0 0 200vmax #0005; pointer-events: none; }

.handle { position: absolute; cursor: grab; pointer-events: auto; touch-action: none; }
.handle:active { cursor: grabbing; }
.handle:focus-visible { outline: 2px solid #fff; outline-offset: 1px; }

.body { inset: 0; width: 100%; height: 100%; min-height: 0; padding: 0; border-radius: 0; background: none; }
.outline .body:focus-visible { outline: none; }

.rulers { position: absolute; top: 100%; display: grid; grid-template-columns: 100%; gap: 3px; width: 100%; padding-top: 6px; }

.ruler {
  position: relative;
  left: var(--along);
  display: flex;
  gap: 0.25rem;
  align-items: center;
  justify-content: center;
  min-width: max-content;
  height: calc(var(--ruler-height) - 3px);
  min-height: 0;
  padding: 0 0.35rem;
  border-radius: 3px;
  background: color-mix(in srgb, var(--tint) 18%, transparent);
  box-shadow: inset 1.5px 0 var(--tint), inset -1.5px 0 var(--tint);
  color: var(--tint);
  font-size: 0.75rem;
  font-weight: 650;
  translate: calc(-1 * var(--along));
}

.ruler[aria-pressed="true"] { background: var(--tint); color: #0b0c10; }

.region {
  z-index: 11;
  box-shadow: 0 0 0 1px #000a, inset 0 0 0 1.5px #fff, inset 0 0 0 2.5px #0006;
}

.region .caption {
  bottom: calc(100% + 0.4rem);
  left: 50%;
  padding: 0 0.4rem;
  border-radius: 1rem;
  background: #000b;
  translate: -50%;
}

/* A corner is easier to press than its small square suggests. */
.corner { width: 1.25rem; height: 1.25rem; min-height: 0; padding: 0; background: none; translate: -50% -50%; }

.corner::after {
  position: absolute;
  inset: 0.38rem;
  background: #fff;
  box-shadow: 0 0 0 1px #000c;
  content: "";
}

.corner.top_left { top: 0; left: 0; cursor: nwse-resize; }
.corner.top_right { top: 0; left: 100%; cursor: nesw-resize; }
.corner.bottom_left { top: 100%; left: 0; cursor: nesw-resize; }
.corner.bottom_right { top: 100%; left: 100%; cursor: nwse-resize; }

@media (width < 42rem) { .caption { font-size: 0.6rem; } }
