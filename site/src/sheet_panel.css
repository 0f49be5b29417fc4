header { display: flex; flex-wrap: wrap; gap: 0.3rem 1rem; align-items: center; }
header p { margin: 0 auto 0 0; overflow-wrap: anywhere; }
.name { color: var(--tint); }
.flags { display: block; min-width: 7rem; color: var(--alarm); }

/* No figure may be cut short, so the columns take the room that they need. */
.sheet :global(table) { min-width: 0 !important; table-layout: auto; }
.sheet :global(:is(th, td)) { max-width: none; background: var(--card); }
.sheet :global(th *), .flags { white-space: normal; }
