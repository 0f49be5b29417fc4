.earlier-shot { display: grid; gap: 0; justify-content: start; white-space: normal; }
time { font-weight: 600; }
