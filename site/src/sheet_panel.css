header { display: flex; gap: 1rem; align-items: center; justify-content: space-between; }
.name { color: var(--tint); }
.flags { color: var(--alarm); }
