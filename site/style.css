@import "stet/look";

/* The page is always dark and gray, as a grading suite is, so that color belongs to the picture. */
@palette { color: #f2b04c; gray: neutral }

:root {
  --radius: 8px;
  --font-size: 14px;
  --spacing: 3.5px;
  --calm: #6fd39a;
  --caution: #f7b955;
  --alarm: #ff7b7b;
}

/* A version has the same color everywhere that it appears. */
.version-0 { --tint: #58d3f0; }
.version-1 { --tint: #ffd45e; }
.version-2 { --tint: #7ef0a8; }
.version-3 { --tint: #c5a3ff; }
.version-4 { --tint: #ff9ed2; }
.version-5 { --tint: #ffa66b; }

.app {
  max-width: 120rem;
  margin-inline: auto;
  padding: 0 1rem 2rem;
  font-variant-numeric: tabular-nums;
}

.masthead {
  display: flex;
  flex-wrap: wrap;
  gap: 0.5rem 1rem;
  align-items: center;
  justify-content: space-between;
  padding-block: 0.8rem;
}

.masthead hgroup { display: flex; flex-wrap: wrap; gap: 0 0.9rem; align-items: baseline; }
.masthead h1 { font-size: 1.25rem; }
.masthead p { margin: 0; color: var(--muted-foreground); }
.masthead .row { position: relative; }

/* It hangs under Undo and takes no room, so that no button moves as it comes and goes. */
.unsaved { position: absolute; top: calc(var(--control-height) / 2 + 0.6rem); left: 0; display: flex; }

.unsaved .badge {
  min-height: 0;
  padding-block: 0;
  background: var(--destructive-fill);
  color: var(--destructive-foreground);
  line-height: 1rem;
}

.desk {
  display: grid;
  grid-template-areas: "viewer" "shots" "versions" "shot" "working" "sheet";
  grid-template-columns: minmax(0, 1fr);
  gap: 0.75rem;
}

.shots { grid-area: shots; }
.shot { grid-area: shot; }
.viewer { display: grid; grid-area: viewer; gap: 0.75rem; align-content: start; }
.versions { grid-area: versions; }
.working { grid-area: working; }
.sheet { grid-area: sheet; }

@media (width >= 54rem) {
  .desk {
    grid-template-areas: "shots viewer" "shot viewer" "versions versions" "working working" "sheet sheet";
    grid-template-rows: auto 1fr;
    grid-template-columns: 17.5rem minmax(0, 1fr);
  }
}

@media (width >= 76rem) {
  .desk {
    grid-template-areas: "shots viewer versions" "shot viewer versions" "working working working" "sheet sheet sheet";
    grid-template-columns: 17.5rem minmax(0, 1fr) clamp(21rem, 26vw, 27rem);
  }

  /* The picture stays in sight beside a long list of versions. */
  .viewer { position: sticky; top: 0.75rem; align-self: start; }
}

@media (width < 42rem) {
  .app { padding-inline: 0.5rem; }
}

.panel {
  display: grid;
  grid-template-columns: minmax(0, 1fr);
  gap: 0.7rem;
  align-content: start;
  min-width: 0;
  padding: 0.9rem;
  border: 1px solid var(--border);
  border-radius: calc(var(--radius) * 1.5);
  background: var(--card);
}

.footage { position: absolute; inset: 0; width: 100%; max-width: none; height: 100%; object-fit: fill; }

.panel h2 { margin: 0; font-size: 0.95rem; }

/* Fields sit two to a row. An inline one has its label beside it. */
.fields {
  display: grid;
  grid-template-columns: 1fr 1fr;
  gap: 0.5rem;
  margin: 0;
  padding: 0;
  border: 0;
}

.panel label { gap: 0.2rem; color: var(--muted-foreground); font-size: 0.85rem; font-weight: 400; }
.panel label :is(input:not([type]), select) { width: 100%; min-width: 0; color: var(--foreground); font-size: 1rem; }

.panel :is(label.inline, .inline > label) {
  display: flex;
  gap: 0.4rem;
  align-items: center;
  justify-content: space-between;
}

.panel .inline :is(input:not([type]), select) { width: var(--field-width, 5.5rem); }
