/* It's as large as fits in the nearest size container. */
.screen {
  position: relative;
  width: min(100cqw, 100cqh * var(--ratio));
  aspect-ratio: var(--ratio);
  outline: 1.5px solid var(--tint);
  background: #000;
}

.picture { overflow: hidden; }
.recording { position: absolute; }
.cut-region { border: 2px solid var(--alarm); background: color-mix(in srgb, var(--alarm) 25%, transparent); }
