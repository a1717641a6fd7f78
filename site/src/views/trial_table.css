/*
  The table has five layouts, and just one applies at a time. Each is made by its own section below,
  and the sections that say they're shared with it. No layout overrides another.
*/

/* Shared by all five. */
.trial-table { overflow: visible; }
.trial-table :global(:is(thead, th)) { position: static; }
.trial-table :global(tr) { --row-background: var(--card); align-items: start; border-bottom: 1px solid var(--border); background: var(--row-background); }
.trial-table :global(tr:has(.is-done)) { --row-background: var(--planned-faint); }
.trial-table :global(tr:has(.has-chosen)) { --row-background: var(--indirect-faint); }

.trial-table :global(:is(th, td)) {
  min-width: 0;
  height: auto;
  border: 0;
  background: none;
  box-shadow: none;
  line-height: 1.8rem;
  white-space: normal;
  overflow: visible;
  overflow-wrap: anywhere;
}

.trial-table :global(th button) { height: auto; line-height: 1.3; text-align: inherit; white-space: normal; }
.trial-table :global(:is(th, td):first-child) { text-align: start; white-space: nowrap; }

@media screen {
  /* Shared on screen. The number stays in sight beside a result that's taller than the window. */
  .trial-table :global(td:first-child) { position: sticky; top: 0; }

  @container trials (width > 44rem) {
    /* Shared on a wide screen. A grid keeps short names whole, so that only the longest wrap. */
    .trial-table :global(table) { display: grid; }
    .trial-table :global(:is(thead, tbody, tr)) { display: grid; grid-column: 1 / -1; grid-template-columns: subgrid; }
    .trial-table :global(:is(th, td)) { padding: 0.3rem 0.5rem; }

    /* 1. A wide screen with short names has one line for each trial, and room for the pips. */
    .fits-screen :global(table) { grid-template-columns: max-content repeat(var(--factors), minmax(0, max-content)) max-content minmax(10rem, 1fr); }
    .fits-screen :global(.gain)::before { display: block; }

    /* 2. A wide screen with long names has the outcome under them. Skip alone stays beside them. */
    .trial-table:not(.fits-screen) :global(table) { grid-template-columns: max-content repeat(var(--factors), minmax(0, auto)) 4.2rem max-content; }
    .trial-table:not(.fits-screen) :global(td:first-child) { grid-row: span 2; }
    .trial-table:not(.fits-screen) :global(:is(th:last-child, td:has(.outcome))) { grid-column: 2 / -1; padding-top: 0; }
    .trial-table:not(.fits-screen) :global(td:has(.skip-only)) { grid-column: -2; padding-inline: 0; }
  }

  @container trials (width <= 44rem) {
    /* 3. A phone has no room for columns, so the settings run on beside the number like words. */
    .trial-table :global(:is(table, thead, tbody)) { display: block; }
    .trial-table :global(tr) { display: flex; flex-wrap: wrap; column-gap: 0.3rem; padding: 0.3rem; }
    .trial-table :global(tbody tr) { padding-inline-start: 3.9rem; }
    .trial-table :global(:is(th, td)) { max-width: 100%; padding: 0; font-size: 0.82rem; }
    .trial-table :global(th) { padding-inline-end: 0.5rem; }
    .trial-table :global(td:first-child) { min-width: 3.3rem; margin-inline-start: -3.6rem; }
    .trial-table :global(td:has(.outcome)) { flex-basis: 100%; }
    .trial-table :global(td:has(.skip-only)) { flex: 1 0 auto; }
    .trial-table :global(.outcome) { margin-block: 0.15rem; }
    .trial-table :global(.column-name) { display: inline; }
  }
}

@media print {
  /* Shared on paper. It stays a real table, which repeats its heading on each sheet. */
  .trial-table :global(:is(th, td)) { padding: 0.3rem 0.2rem; font-size: 0.72rem; }
  .trial-table :global(:is(th, td):first-child) { padding-inline: 0.5rem; }
  .trial-table :global(:is(th, td):last-child) { padding-inline-start: 0.5rem; }

  /* 4. Paper with short names has one line for each trial, and only a result wraps. */
  .fits-paper :global(:is(th, td)) { border-bottom: 1px solid var(--border); line-height: 1.4; overflow-wrap: normal; }
  .fits-paper :global(:is(th, th button, .tag)) { white-space: nowrap; }

  /*
    5. Paper with long names has the outcome under them. One grid for all the rows would overlap at
    a page break, so each row is a grid of its own, and --paper-columns keeps them in line.
  */
  .trial-table:not(.fits-paper) :global(table) { table-layout: fixed; width: 100%; }

  .trial-table:not(.fits-paper) :global(tr) {
    display: grid;
    grid-template-columns: 4.2rem var(--paper-columns) minmax(4.2rem, 1fr);
    font-size: 0.72rem;
    break-inside: avoid;
  }

  .trial-table:not(.fits-paper) :global(:is(th, td):nth-last-child(2)) { grid-column: -2; }
  .trial-table:not(.fits-paper) :global(td:first-child) { grid-row: span 2; }
  .trial-table:not(.fits-paper) :global(:is(th:last-child, td:has(.outcome))) { grid-column: 2 / -1; padding-top: 0; }
  .trial-table:not(.fits-paper) :global(td:has(.skip-only)) { grid-column: -2; }
}
