.tick {
  display: flex;
  align-items: center;
  gap: 0.6rem;
  min-height: 1.8rem;
  font-weight: 600;
  cursor: pointer;
}

/* Only the layout with no columns shows this. */
.column-name { display: none; }

.gain { display: inline-flex; align-items: center; gap: 0.5rem; }

/* There's one pip for each new pair, in the layout that has room to show them. */
.gain::before {
  display: none;
  content: "";
  width: calc(var(--pips) * 7px);
  height: 0.7rem;
  background: repeating-linear-gradient(to left, var(--run) 0 4px, transparent 4px 7px);
  opacity: 0.7;
}

.outcome :global(textarea) { flex: 1 1 8rem; width: 0; min-height: 0; padding: 0.15rem 0.5rem; }
.outcome { display: flex; flex-wrap: wrap; align-items: center; gap: 0.25rem 0.5rem; min-height: 1.8rem; line-height: 1.4; }

@media screen { .skip { display: flex; height: 1.6rem; min-height: 0; margin: 0.1rem 0 0 auto; padding-inline: 0.45rem; } }

@media print {
  .outcome :global(.badge) { font-size: inherit; white-space: normal; }

  /* A long result wraps, and doesn't squeeze the settings. */
  .outcome :global(.printed) { flex: 1; min-width: 5rem; contain: inline-size; }
}
