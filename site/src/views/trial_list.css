.trials :global(td) { height: auto; padding-block: 0.3rem; }
.trials :global(:is(th, td):first-child) { text-align: start; }
.trials :global(:is(th, td):not(:first-child)) { padding-inline: 0.5rem; }
.trials :global(.tag) { max-width: none; }
.trials :global(tr) { --row-background: var(--card); }
.trials :global(th) { background: var(--card); }
.trials :global(tr:has(.is-done)) { --row-background: var(--planned-faint); }
.trials :global(tr:has(.has-chosen)) { --row-background: var(--indirect-faint); }

.tick {
  display: flex;
  align-items: center;
  gap: 0.6rem;
  min-height: 1.8rem;
  font-weight: 600;
  cursor: pointer;
}

.gain { display: inline-flex; align-items: center; gap: 0.5rem; }

/* There's one pip for each new pair. */
.gain::before {
  content: "";
  width: calc(var(--pips) * 7px);
  height: 0.7rem;
  background: repeating-linear-gradient(to left, var(--run) 0 4px, transparent 4px 7px);
  opacity: 0.7;
}

.outcome :global(input) { flex: 1; width: 8rem; min-width: 8rem; height: 1.8rem; min-height: 0; }
.outcome { display: flex; flex-wrap: wrap; align-items: center; gap: 0.25rem 0.5rem; }

.offer { margin-top: 0.75rem; padding: 0.5rem 0.75rem; border-radius: 8px; background: var(--planned-faint); }

/* Four factors just fit across a phone, and the rest of the row scrolls into view. */
@media (max-width: 30rem) {
  .trials :global(:is(th, td)) { font-size: 0.78rem; }
  .trials :global(:is(th, td):not(:first-child)) { padding-inline: 0.15rem; }
}

@media print {
  .trials :global(:is(th, td)) { font-size: 0.72rem; }
  .trials :global(:is(th, td):not(:first-child)) { padding-inline: 0.2rem; }
  .gain::before { display: none; }

  /* A long result wraps, and doesn't squeeze the settings. */
  .outcome :global(.printed) { flex: 1; min-width: 5rem; contain: inline-size; }
}
