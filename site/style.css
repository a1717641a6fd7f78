@import "stet/look";

@palette { color: #0f766e; gray: warm }

:root {
  --font-heading: "Iowan Old Style", Charter, "Palatino Linotype", Cambria, serif;
  --paper: light-dark(#f5f2ea, #141311);
  --run: light-dark(#0f766e, #3cc4b2);
  --planned: light-dark(#d5ece7, #1c3a36);
  --planned-faint: light-dark(#eef8f5, #182724);
  --rule: light-dark(#b9b3a8, #5a554f);
  --direct: light-dark(#e9e5dd, #2e2b28);
  --indirect: light-dark(#f6b73c, #e8a62a);
  --indirect-faint: light-dark(#fdf4de, #33280f);
}

html, body { background: var(--paper); }

.bench {
  display: grid;
  grid-template-columns: minmax(0, 1fr);
  gap: 1rem;
  max-width: 92rem;
  margin-inline: auto;
  padding: 1.25rem clamp(0.6rem, 2vw, 2rem) 3rem;
}

.column { display: grid; grid-template-columns: minmax(0, 1fr); align-content: start; gap: 1rem; }
.workspace { display: grid; grid-template-columns: minmax(0, 1fr); gap: 1rem; }

@media screen and (min-width: 64rem) {
  .workspace { grid-template-columns: clamp(21rem, 29vw, 26rem) minmax(0, 1fr); }
}

.panel {
  --background: var(--card);
  min-width: 0;
  padding: 1rem clamp(0.75rem, 2vw, 1.25rem);
  border: 1px solid var(--border);
  border-radius: 12px;
  background: var(--card);
}

.panel > header {
  display: flex;
  flex-wrap: wrap;
  align-items: start;
  justify-content: space-between;
  gap: 0.5rem 1rem;
  margin-bottom: 0.75rem;
}

.panel > header h2 { font: 600 1.35rem/1.25 var(--font-heading); }
.panel > header p { margin: 0; color: var(--muted-foreground); font-size: 0.85rem; }

.tint-0 { --hue: 255; }
.tint-1 { --hue: 140; }
.tint-2 { --hue: 30; }
.tint-3 { --hue: 310; }
.tint-4 { --hue: 205; }
.tint-5 { --hue: 95; }

[class*="tint-"] {
  --ink: light-dark(oklch(0.42 0.12 var(--hue)), oklch(0.85 0.08 var(--hue)));
  --wash: light-dark(oklch(0.95 0.028 var(--hue)), oklch(0.31 0.045 var(--hue)));
}

.tag {
  display: inline-block;
  max-width: 100%;
  padding: 0 0.45em;
  border-radius: 5px;
  background: var(--wash);
  color: var(--ink);
  font-weight: 600;
  line-height: 1.55;
  overflow-wrap: anywhere;
}

.clause-tag {
  display: inline-block;
  padding: 0 0.4em;
  border: 1px solid var(--muted-foreground);
  border-radius: 1em;
  font-size: 0.75rem;
  font-weight: 700;
  line-height: 1.5;
  white-space: nowrap;
}

.badge.warning { max-width: 100%; height: auto; white-space: normal; }

.sentence { line-height: 1.8; }

.tags { display: flex; flex-wrap: wrap; gap: 0.3rem; }

.choice { display: grid; gap: 0.15rem; }
.choice > span { color: var(--muted-foreground); font-size: 0.82rem; overflow-wrap: anywhere; }

.pick {
  min-width: 2.6rem;
  padding: 0.25rem 0.65rem;
  border-radius: 6px;
  background: var(--wash);
  color: var(--ink);
  font-weight: 600;
  text-align: center;
  overflow-wrap: anywhere;
}

.pick:hover { box-shadow: inset 0 0 0 1px var(--ink); }
.pick[aria-pressed="true"] { background: var(--ink); color: var(--card); }

/* A button that deletes something stands away from the one that saves it. */
.apart { margin-inline-end: auto; }

@media print {
  html, body { background: none; print-color-adjust: exact; }

  /* A grid's row doesn't grow with what page breaks add to it, so the next row would cover its end. */
  .bench, .workspace, .column { display: block; }
  .panel { margin-top: 1rem; break-inside: avoid; }
  dialog, button.small, .masthead .tools, .offer.row, .unread.row { display: none; }
  ::placeholder { color: transparent; }
}
