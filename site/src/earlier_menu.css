.entry { display: grid; grid-template-columns: minmax(0, 1fr) auto; }
.earlier-shot { display: grid; gap: 0; justify-content: start; white-space: normal; }
time { font-weight: 600; }
