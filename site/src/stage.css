.stage-well {
  --tallest: clamp(15rem, 100dvh - 27rem, 46rem);
  display: grid;
  place-items: center;
  background: #000;
}

.stage {
  position: relative;
  width: min(100%, var(--tallest) * var(--ratio));
  aspect-ratio: var(--ratio);
  overflow: hidden;
  isolation: isolate;
  user-select: none;
}

.frame {
  outline: 1px dashed #fffc;
  outline-offset: 2px;
  pointer-events: none;
}

.caption {
  position: absolute;
  color: #fff;
  font-size: 0.6875rem;
  font-weight: 600;
  text-shadow: 0 0 4px #000;
  white-space: nowrap;
  pointer-events: none;
}

.frame .caption { right: 0.4rem; bottom: 0.25rem; }

.outline {
  box-shadow: inset 0 0 0 1.5px var(--tint);
  pointer-events: none;
}

.outline.selected { box-shadow: inset 0 0 0 2.5px var(--tint); }

/* This dims whatever the selected version leaves out. */
.shade { box-shadow: 0 0 0 200vmax #0005; pointer-events: none; }

.tag {
  position: absolute;
  z-index: 2;
  top: calc(var(--row) * 1.35rem);
  left: 0;
  display: flex;
  gap: 0.25rem;
  align-items: center;
  width: auto;
  min-height: 1.35rem;
  padding: 0 0.45rem;
  border-radius: 0 0 0.3rem;
  background: var(--tint);
  color: #0b0c10;
  font-size: 0.75rem;
  font-weight: 650;
  white-space: nowrap;
  pointer-events: auto;
}

.region {
  z-index: 1;
  border: 1.5px solid #fff;
  box-shadow: 0 0 0 1px #0008;
}

.region .caption {
  bottom: calc(100% + 0.4rem);
  left: 50%;
  padding: 0 0.4rem;
  border-radius: 1rem;
  background: #000b;
  translate: -50%;
}
