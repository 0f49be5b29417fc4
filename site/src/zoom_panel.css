.zoom { gap: 0.4rem; }
header { display: flex; align-items: center; justify-content: space-between; min-height: 2rem; }

/* A narrow panel keeps room for two lines, so that the slider stays put as the words change. */
.verdict { margin: 0 0 0.3rem; line-height: 1.4; }
@media (width < 88rem) { .verdict { min-height: 2.8em; } }
.verdict.over, .over .limit { color: var(--caution); }

.gauge {
  /* Half of the slider's thumb, by which its ends are set in. */
  --inset: 8px;
  display: grid;
  grid-template-columns: 5.75rem minmax(0, 1fr) auto;
  gap: 0.5rem 0.6rem;
  align-items: center;
}

.gauge input[type="range"] { width: 100%; margin: 0; }
.gauge .inline { --field-width: 4.6rem; }
.gauge .inline :global(input) { order: -1; }
.heading { color: var(--muted-foreground); text-align: end; }

.lane { display: contents; }
.name { overflow: hidden; color: var(--tint); font-size: 0.86rem; text-overflow: ellipsis; white-space: nowrap; }
.limit { font-size: 0.86rem; font-weight: 600; text-align: end; }

.track, .ticks { position: relative; height: 0.7rem; margin-inline: var(--inset); }
.track { border-radius: 3px; }
.track .sharp { height: 100%; border-radius: 3px 0 0 3px; }
.sharp { background: var(--tint, #bbb); }
.enlarged { background: repeating-linear-gradient(-55deg, #4a4a4a 0 2px, #242424 2px 6px); }

.needle { position: absolute; inset-block: -0.5rem; width: 2px; background: #fff; translate: -50%; }

.region-mark {
  display: inline-block;
  width: 0.6rem;
  height: 0.6rem;
  background: #fff;
  box-shadow: 0 0 0 1.5px #111;
  rotate: 45deg;
}

.track .region-mark { position: absolute; z-index: 1; top: 50%; translate: -50% -50%; }

.ticks { grid-column: 2; }
.ticks span { position: absolute; color: var(--muted-foreground); font-size: 0.72rem; translate: -50%; }

.legend {
  display: flex;
  flex-wrap: wrap;
  gap: 0.2rem 1.1rem;
  margin: 0.3rem 0 0;
  padding: 0;
  color: var(--muted-foreground);
  font-size: 0.8rem;
  list-style: none;
}

.legend li { display: flex; gap: 0.45rem; align-items: center; }
.swatch { width: 1.1rem; height: 0.6rem; border-radius: 2px; }

@media (width < 42rem) { .ticks span:nth-child(1), .ticks span:nth-child(4) { display: none; } }
