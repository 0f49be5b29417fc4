.entry { display: grid; grid-template-columns: minmax(0, 1fr) auto; }
.earlier-scene { display: grid; gap: 0; justify-content: start; padding-block: 0.35rem; white-space: normal; }
time { font-weight: 600; }
