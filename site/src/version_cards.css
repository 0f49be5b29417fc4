.versions {
  display: grid;
  grid-template-columns: repeat(auto-fill, minmax(min(20rem, 100%), 1fr));
  gap: 0.75rem;
  align-content: start;
}

article.selected { border-color: color-mix(in srgb, var(--tint) 60%, var(--border)); }
article { gap: 0.4rem; padding-block: 0.5rem 0.8rem; }
article header { display: flex; gap: 0.1rem; align-items: center; margin-right: -0.4rem; }
article h2 { overflow-wrap: anywhere; color: var(--tint); }
article header span { margin-inline: 0.5rem auto; white-space: nowrap; }

.summary { display: grid; grid-template-columns: 1fr 1fr; gap: 0.8rem; align-items: center; }

.thumbnail {
  container-type: size;
  display: grid;
  place-items: center;
  width: 100%;
  height: 9.75rem;
  padding: 0;
  background: none;
}

.selected .thumbnail { cursor: default; }

.checks { display: grid; gap: 0.45rem; margin: 0; padding: 0; font-size: 0.86rem; list-style: none; }
.checks li { display: grid; grid-template-columns: 1rem 1fr; gap: 0.4rem; line-height: 1.35; }
.checks li > :global(svg) { margin-top: 0.1rem; }
.checks p { margin: 0; }
.checks button { margin-top: 0.35rem; }
.fine, .note { color: var(--muted-foreground); }
.fine > :global(svg) { color: var(--calm); }
.caution { color: var(--caution); }
.alarm { color: var(--alarm); }

.framing { display: grid; margin-top: 0.4rem; grid-template-columns: minmax(0, 1fr) auto; gap: 0.6rem 0.5rem; }
.framing small { margin-bottom: -0.5rem; }
.framing label { grid-column: 1 / -1; gap: 0.5rem; }

.add { grid-column: 1 / -1; border: 1px dashed var(--input); background: none; }
.shared { grid-column: 1 / -1; margin: 0 0.2rem -0.25rem; font-size: 0.82rem; line-height: 1.3; }
