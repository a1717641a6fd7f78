.skipped { margin-top: 0.75rem; padding: 0.6rem 0.75rem 0.2rem; border: 1px dashed var(--rule); border-radius: 8px; font-size: 0.85rem; }

h3 { margin: 0; font-size: 0.95rem; break-after: avoid; }
small { font-weight: 400; }

ul { margin: 0; padding: 0; list-style: none; }
li { display: flex; align-items: baseline; gap: 0.5rem; margin: 0; padding-block: 0.4rem; break-inside: avoid; }
li + li { border-top: 1px solid var(--rule); }

button { flex: none; align-self: center; margin-inline-start: auto; }
