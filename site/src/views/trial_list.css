.trials { container: trials / inline-size; outline: none; }

/* A grid shares out its width so that short names stay whole, and only the longest wrap. */
.trials :global(table) {
  display: grid;
  grid-template-columns: max-content repeat(var(--factors), minmax(0, max-content)) max-content minmax(10rem, 1fr);
}

.trials :global(:is(thead, tbody, tr)) { display: grid; grid-column: 1 / -1; grid-template-columns: subgrid; }
.trials :global(tr) { align-items: start; border-bottom: 1px solid var(--border); background: var(--row-background); }

.trials :global(:is(th, td)) {
  min-width: 0;
  height: auto;
  padding: 0.3rem 0.5rem;
  border: 0;
  background: none;
  box-shadow: none;
  line-height: 1.8rem;
  white-space: normal;
  overflow: visible;
  overflow-wrap: anywhere;
}

.trials :global(th button) { height: auto; line-height: 1.3; text-align: inherit; white-space: normal; }
.trials :global(:is(th, td):first-child) { text-align: start; white-space: nowrap; }
.trials :global(tr) { --row-background: var(--card); }
.trials :global(tr:has(.is-done)) { --row-background: var(--planned-faint); }
.trials :global(tr:has(.has-chosen)) { --row-background: var(--indirect-faint); }

/* The number stays in sight beside a result that's taller than the window. */
@media screen { .trials :global(td:first-child) { position: sticky; top: 0; } }
.trials :global(:is(thead, th)) { position: static; }
.trials .unscrolled { overflow: visible; }

/* Long names get the whole row, and the result goes under them. Skip stays beside them. */
.is-crowded :global(table) { grid-template-columns: max-content repeat(var(--factors), minmax(0, auto)) 4.2rem max-content; }
.is-crowded :global(.gain)::before { display: none; }
.is-crowded :global(td:first-child) { grid-row: span 2; }
.is-crowded :global(:is(th, td):last-child) { grid-column: 2 / -1; padding-top: 0; }
.is-crowded :global(td:last-child):has(.skip-only) { grid-column: -2; padding: 0.3rem 0; }

/* Where there's no room for columns, the settings run on beside the number like words. */
@media screen {
  @container trials (max-width: 44rem) {
    .trials :global(:is(table, thead, tbody)) { display: block; }
    .trials :global(tr) { display: flex; flex-wrap: wrap; column-gap: 0.3rem; padding: 0.3rem; }
    .trials :global(:is(th, td)) { max-width: 100%; padding: 0; font-size: 0.82rem; }
    .trials :global(th) { padding-inline-end: 0.5rem; }
    .trials :global(tbody tr) { padding-inline-start: 3.9rem; }
    .trials :global(td:first-child) { min-width: 3.3rem; margin-inline-start: -3.6rem; }
    .trials :global(td:last-child) { flex-basis: 100%; }
    .trials :global(td:last-child):has(.skip-only) { flex: 1 0 auto; padding: 0; }
    .trials :global(.column-name) { display: inline; }
    .trials :global(.outcome) { margin-block: 0.15rem; }
    .trials :global(.gain)::before { display: none; }
  }
}

@media print {
  /* A real table repeats its heading on each sheet, and its rows make room for a page break. */
  .trials :global(:is(table, thead, tbody)), .trials.fits-paper :global(tr) { display: revert; }

  /* With long names, each row is a grid of its own, and the same widths keep the rows in line. */
  .trials:not(.fits-paper) :global(table) { table-layout: fixed; width: 100%; }
  .trials:not(.fits-paper) :global(:is(th, td):nth-last-child(2)) { grid-column: -2; }

  .trials:not(.fits-paper) :global(tr) {
    grid-template-columns:
      4.2rem minmax(0, var(--width-0)) minmax(0, var(--width-1)) minmax(0, var(--width-2))
      minmax(0, var(--width-3)) minmax(0, var(--width-4)) minmax(0, var(--width-5)) minmax(4.2rem, 1fr);
    font-size: 0.72rem;
    break-inside: avoid;
  }

  .trials.fits-paper :global(:is(th, td)) { border-bottom: 1px solid var(--border); line-height: 1.4; overflow-wrap: normal; }
  .trials.fits-paper :global(:is(th, th button, .tag)) { white-space: nowrap; }
  .trials.fits-paper :global(:is(th, td):last-child) { padding-top: 0.3rem; }
  .trials :global(.outcome .badge) { font-size: inherit; white-space: normal; }
  .trials :global(:is(th, td)) { font-size: 0.72rem; }
  .trials :global(:is(th, td):not(:first-child)) { padding-inline: 0.2rem; }
  .trials :global(:is(th, td):last-child) { padding-inline-start: 0.5rem; }
  .trials :global(.gain)::before { display: none; }

  /* A long result wraps, and doesn't squeeze the settings. */
  .trials :global(.outcome .printed) { flex: 1; min-width: 5rem; contain: inline-size; }
}
