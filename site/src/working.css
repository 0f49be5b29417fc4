header { display: flex; flex-wrap: wrap; gap: 0.3rem 1.5rem; align-items: center; min-width: 0; }
header :global([role="tablist"]) { max-width: 100%; }
.working :global([role="tabpanel"]) { min-width: 0; margin: 0; padding: 0; }

.steps {
  display: grid;
  grid-template-columns: repeat(var(--steps-to-a-row, 6), minmax(0, 1fr));
  gap: 1.2rem 0;
  margin: 0.4rem 0 1rem;
  padding: 0;
  list-style: none;
}

/* The steps hang from one line, like stops on a route. */
.step {
  position: relative;
  margin: 0;
  padding: 0.7rem 0.9rem 0 0;
  border-top: 1.5px solid color-mix(in srgb, var(--tint) 45%, transparent);
}

.step::before {
  position: absolute;
  top: -5px;
  left: 0;
  width: 9px;
  height: 9px;
  border-radius: 50%;
  background: var(--tint);
  content: "";
}

.step h3 { margin: 0; color: var(--tint); font-size: 0.82rem; }
.step p { margin: 0; font-size: 0.86rem; line-height: 1.45; }
.step .outcome { margin-bottom: 0.25rem; font-size: 1.25rem; font-weight: 650; }
.step .muted { margin-top: 0.25rem; }

.alert { margin: 0.5rem 0 0; }

@media (width < 82rem) { .steps { --steps-to-a-row: 3; } }
@media (width < 50rem) { .steps { --steps-to-a-row: 2; } }
@media (width < 34rem) { .steps { --steps-to-a-row: 1; } }
