header { display: flex; gap: 1rem; align-items: center; justify-content: space-between; }
.name { color: var(--tint); }
.flags { display: block; min-width: 7rem; color: var(--alarm); }

/* No figure may be cut short, so the columns take the room that they need. */
.sheet :global(table) { min-width: 0 !important; table-layout: auto; }
.sheet :global(:is(th, td)) { max-width: none; background: var(--card); }
.sheet :global(th *), .flags { white-space: normal; }
