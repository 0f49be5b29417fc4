.entry { display: grid; grid-template-columns: minmax(0, 1fr) auto; }
.earlier-scene { display: grid; gap: 0; justify-content: start; padding-block: 0.35rem; white-space: normal; }
.entry + .entry { margin-top: 0.25rem; padding-top: 0.25rem; border-top: 1px solid var(--border); }
.add-shots { grid-column: 1 / -1; }
time { font-weight: 600; }
