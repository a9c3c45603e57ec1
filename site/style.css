@import "stet/look";

@palette { color: #a8431a; gray: warm }

:root {
  --radius: 8px;
  --font-heading: "Iowan Old Style", "Palatino Linotype", Palatino, Charter, Georgia, serif;
  --paper: light-dark(#f7f2e6, #1a1713);
  --ember: light-dark(#c2410c, #fb8b4c);
  --go: light-dark(#2f6b34, #8fcf86);
  --go-wash: light-dark(#e2efd8, #24341f);
  --wait: light-dark(#8a5d00, #e9bd55);
  --wait-wash: light-dark(#fbefc9, #3b3016);
  --stop: light-dark(#a32a22, #f58f84);
  --stop-wash: light-dark(#f6dfd8, #41231f);
  --smoke: light-dark(#4c5a74, #b9c6e0);
  --grass: light-dark(#ece0b8, #2d2a1c);
  --ink: light-dark(#3d3420, #e6dcc0);
  --road: light-dark(#6b6252, #a59d8a);
  --map-text: 90px;
}

[data-standing="candidate"] { --standing: var(--go); }
[data-standing="waiting"] { --standing: var(--wait); }
[data-standing="rejected"] { --standing: var(--stop); }
[data-standing="burned"] { --standing: var(--road); }

body { background: var(--paper); }
h2, h3 { font-family: var(--font-heading); }

/* The page is only as wide as lets the sketch, the strip and the caption fit the window's height. */
.page {
  display: flex;
  flex-direction: column;
  gap: 1rem;
  max-width: clamp(77rem, 150dvh - 8rem, 100rem);
  min-height: 100dvh;
  margin: 0 auto;
  padding: .9rem 1.5rem;
}

.masthead {
  display: flex;
  flex-wrap: wrap;
  align-items: center;
  justify-content: space-between;
  gap: .6rem 1.25rem;
}

.masthead h1 {
  display: flex;
  align-items: center;
  gap: .5rem;
  margin: 0;
  font-size: 1.6rem;
}

.masthead h1 svg {
  color: var(--ember);
  fill: color-mix(in srgb, var(--ember) 25%, transparent);
}

.tagline {
  flex: 1;
  margin: .3rem 0 0;
  color: var(--muted-foreground);
  font-size: .875rem;
}

/* The questions are on the left, and the sketch is on the right. */
.workbench {
  display: grid;
  flex: 1;
  grid-template-columns: minmax(0, 32rem) minmax(0, 1fr);
  align-items: start;
  gap: 1.75rem;
}

.pane {
  display: flex;
  flex-direction: column;
  gap: .85rem;
  min-width: 0;
}

.pane h2 { margin: 0; font-size: 1.45rem; }
.pane hgroup p { margin: .25rem 0 0; font-size: .9rem; }

.outlook { position: sticky; top: .75rem; }

.map {
  overflow: hidden;
  border: 1px solid var(--border);
  border-radius: var(--radius);
  background: var(--grass);
  user-select: none;
}

.map .sketch { display: block; width: 100%; height: auto; }

/* A field may be drawn in any corner, so the buttons have a row of their own. */
.map .zoomable-buttons {
  position: static;
  justify-content: end;
  padding: .25rem;
  border-top: 1px solid var(--border);
  background: var(--card);
}

.field-card {
  display: grid;
  gap: .5rem;
  padding: .85rem 1rem;
  border: 1px solid var(--border);
  border-radius: var(--radius);
  background: var(--card);
  break-inside: avoid;
}

.field-card header {
  display: flex;
  align-items: baseline;
  justify-content: space-between;
  gap: .75rem;
}

.field-card h3 {
  margin: 0;
  font-size: 1.15rem;
  overflow-wrap: anywhere;
}

.flaw { margin: 0; color: var(--stop); font-size: .875rem; }

.standing {
  flex: none;
  color: var(--standing);
  font-size: .75rem;
  font-weight: 700;
  letter-spacing: .05em;
  text-transform: uppercase;
}

.colophon {
  padding-top: .75rem;
  border-top: 1px solid var(--border);
  color: var(--muted-foreground);
  font-size: .8125rem;
}

.print-only { display: none; }

@media (max-width: 60rem) {
  .page { padding: .75rem; }
  .masthead h1 { font-size: 1.25rem; }
  .tagline { flex-basis: 100%; margin-top: -.5rem; }
  .workbench { grid-template-columns: minmax(0, 1fr); }
  .outlook { position: static; }
}

@media (max-width: 32rem) {
  :root { --map-text: 122px; }
}

@media print {
  body { background: none; }

  /* The colophon is repeated at the foot of every sheet, and so is the room that's left for it. */
  .colophon { position: fixed; inset: auto 0 0; padding-top: .25rem; }
  .page { display: block; min-height: 0; padding: 0 0 3rem; box-decoration-break: clone; }

  .workbench { display: block; margin-block: 1rem; }

  .outlook {
    position: static;
    margin-top: 1rem;
    break-inside: avoid;
    print-color-adjust: exact;
  }

  .masthead nav, [role="tablist"], .map .zoomable-buttons, .screen-only { display: none; }
  .print-only { display: inline; }
}
