.explanation { display: grid; gap: 0.9rem; }
ul { display: grid; gap: 0.5rem; margin: 0; padding: 0; list-style: none; }
li { margin: 0; }

.blamed li { display: flex; align-items: baseline; gap: 0.5rem; }
small { display: block; color: var(--muted-foreground); font-style: italic; }

.cases { display: grid; gap: 0.4rem; padding: 0.75rem; border-radius: 8px; background: var(--indirect-faint); }
.cases li { padding-inline-start: 0.6rem; border-inline-start: 2px solid var(--indirect); line-height: 1.8; }
