.shots { gap: 0.5rem; }
header { display: flex; gap: 0.4rem; align-items: center; justify-content: space-between; }
h2 .muted { font-weight: 400; }

/* Its height doesn't follow the flags, so that no field moves as they change. */
#shots { height: min(var(--count) * 3.75rem, 17rem); overflow-y: auto; }

#shots :global(.sortable) { gap: 3px; }
#shots :global(.sortable-row) { gap: 0; padding: 0; }

/* The open shot has a bar at its edge, as well as a color. */
#shots :global(.sortable-row:has([aria-current="true"])) {
  border-color: var(--primary);
  background: color-mix(in srgb, var(--primary) 10%, var(--card));
  box-shadow: inset 4px 0 var(--primary);
}

/* A handle on every row would put a hundred stops of Tab before the fields. */
#shots :global(.sortable-row:not(:hover, :focus-within, :has([aria-current="true"])) .sortable-handle) {
  visibility: hidden;
}

.opener {
  display: grid;
  flex: 1;
  gap: 0;
  justify-content: start;
  min-width: 0;
  padding: 0.25rem 0.4rem 0.25rem 0;
  background: none;
  line-height: 1.25;
  text-align: start;
  overflow-wrap: anywhere;
  white-space: normal;
}

.opener:focus-visible { outline-offset: -2px; }
.opener small { font-size: 0.8rem; }
.alarm { color: var(--alarm); }
.caution { color: var(--caution); }

.controls { --field-width: 100%; display: grid; grid-template-columns: minmax(0, 1fr) repeat(3, auto); gap: 0.1rem; align-items: center; }
