ul { margin: 0; padding: 0; list-style: none; outline: none; }
li { margin: 0; }

.cards { display: grid; grid-template-columns: repeat(auto-fill, minmax(min(15.5rem, 100%), 1fr)); gap: 0.6rem; }

.batch {
  display: flex;
  flex-direction: column;
  gap: 0.5rem;
  min-width: 0;
  padding: 0.6rem 0.75rem;
  border: 1px solid var(--border);
  border-radius: 8px;
  font-size: 0.85rem;
  break-inside: avoid;
}

.batch > :is(header, footer) { display: flex; flex-wrap: wrap; align-items: center; gap: 0.3rem 0.5rem; }
.batch > footer { margin-top: auto; color: var(--muted-foreground); }

.batch button { margin-inline-start: auto; }
.is-running { border-color: var(--run); background: var(--planned-faint); }

h3 { margin: 0; font-size: 0.95rem; }
progress { width: 2.5rem; }

/* A vial's settings may take several lines, so a rule shows where they end. */
.vials li + li { margin-top: 0.4rem; padding-top: 0.4rem; border-top: 1px solid var(--rule); }
