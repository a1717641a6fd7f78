.clause-editor { width: min(52rem, 100vw - 1rem); max-width: none; margin-top: min(6vh, 4rem); }
form { max-width: none; }

/* The two sides share their rows, so that each factor lines up with itself. */
.sides { display: grid; grid-template-columns: repeat(auto-fit, minmax(min(17rem, 100%), 1fr)); gap: 0.6rem 1rem; }

.side {
  display: grid;
  grid-row: span var(--rows);
  grid-template-rows: subgrid;
  align-items: center;
  padding: 0.75rem 1rem 1rem;
  border: 1px solid var(--border);
  border-radius: 10px;
}

h3 { margin: 0; font: 600 1.25rem var(--font-heading); }
h3 small { margin-inline-start: 0.5rem; color: var(--muted-foreground); font: 0.85rem var(--font-sans); }

.forecast { min-height: 6.2rem; padding: 0.6rem 1rem; border-radius: 10px; background: var(--paper); }
.forecast p { margin: 0; line-height: 1.8; }
