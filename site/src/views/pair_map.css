.map-and-key { --square: 1.8rem; min-width: 0; }

.map {
  display: grid;
  grid-template-columns: repeat(var(--columns), max-content);
  gap: 0.5rem;
  padding: 0 4px 4px 0;
  overflow-x: auto;
}

.block { display: grid; grid-template-columns: repeat(var(--columns), var(--square)); gap: 2px; }

.axis { display: flex; gap: 0.3rem; color: var(--ink); font-size: 0.8rem; }
.axis.down { grid-column: 1; text-align: end; }
.axis.across { flex-direction: column; }
.axis > div { display: flex; flex: 1; gap: 2px; }
.down > div { flex-direction: column; }

.axis :is(b, span) { overflow: hidden; text-overflow: ellipsis; white-space: nowrap; }
.axis span { max-inline-size: 6rem; padding-inline: 0.25rem; border-radius: 4px; line-height: var(--square); }
.axis .is-chosen { background: var(--ink); color: var(--card); }
.across span, .down b { writing-mode: vertical-rl; rotate: 180deg; }

/* A long name is cut short, so that it doesn't stretch its block. */
.axis b {
  contain: inline-size;
  border-block-end: 2px solid;
  font-size: 0.75rem;
  text-align: center;
}

.square {
  display: grid;
  place-items: center;
  width: var(--square);
  height: var(--square);
  min-height: 0;
  border-radius: 5px;
  font-size: 0.72rem;
  line-height: 1;
  transition: background-color 0.35s, color 0.35s;
}

button.square:hover { box-shadow: inset 0 0 0 2px var(--muted-foreground); }
button.square[aria-pressed="true"] { z-index: 1; box-shadow: 0 0 0 1px var(--card), 0 0 0 3px var(--foreground); }

.planned { background: var(--planned); color: light-dark(#0b5a54, #9adfd4); }
.run, .run_but_ruled_out { background: var(--run); color: var(--card); font-weight: 700; }
.run_but_ruled_out { background-image: linear-gradient(225deg, var(--indirect) 26%, transparent 26%); }
.direct { background: var(--direct); color: var(--muted-foreground); font-size: 1rem; }
.indirect { background: var(--indirect); color: #402a00; font-size: 0.95rem; font-weight: 800; }

.key {
  --square: 1.2rem;
  display: grid;
  grid-template-columns: repeat(2, max-content);
  gap: 0.3rem 1.5rem;
  margin: 0.75rem 0 0;
  padding: 0;
  color: var(--muted-foreground);
  font-size: 0.8rem;
}

.key li { display: flex; align-items: center; gap: 0.4rem; margin: 0; }

@media (max-width: 84rem) { .map-and-key { --square: 1.55rem; } }

@media (max-width: 30rem) {
  .map-and-key { --square: 1.25rem; }
  .map { gap: 0.25rem; }
  .axis { gap: 0; font-size: 0.7rem; }
}

/* Paper can't scroll, so the squares shrink to fit beside their names. */
@media print {
  .map { --square: min(1.55rem, (100vw - 14rem) / var(--squares) - 2px); }
  .map :is(.square, span) { font-size: min(0.72rem, var(--square) / 2); }
}
