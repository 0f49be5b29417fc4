header { display: flex; flex-wrap: wrap; gap: 0.5rem; align-items: center; justify-content: space-between; }
.hint { margin: 0; color: var(--muted-foreground); font-size: 0.82rem; }

.still-target { display: block; padding: 0; border: 0; }
.still-target:global(.dropping) { outline: 2px dashed var(--primary); outline-offset: 3px; }

.misfit { display: flex; flex-wrap: wrap; gap: 0.5rem 1rem; align-items: center; justify-content: space-between; }
.misfit p { flex: 1 1 16rem; margin: 0; }
