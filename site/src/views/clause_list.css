ul { margin: 0; padding: 0; list-style: none; outline: none; }

li {
  display: grid;
  grid-template-columns: auto minmax(0, 1fr) auto;
  align-items: start;
  gap: 0.6rem;
  margin: 0;
  padding-block: 0.65rem;
  border-top: 1px solid var(--border);
}

li > :global(.clause-tag) { margin-top: 0.2rem; }

.words { overflow-wrap: anywhere; }
small { display: block; margin-top: 0.15rem; color: var(--muted-foreground); }
.effect { display: block; }
.is-off :global(.sentence) { filter: grayscale(1); opacity: 0.6; }
.controls { display: grid; justify-items: center; gap: 0.4rem; padding-top: 0.2rem; }

.is-blamed {
  background: var(--indirect-faint);
  box-shadow: -0.5rem 0 var(--indirect-faint), 0.5rem 0 var(--indirect-faint);
}
