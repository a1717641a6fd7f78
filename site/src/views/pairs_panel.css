.beside { display: flex; flex-wrap: wrap; align-items: start; gap: 1.25rem 1.75rem; }

.notes { display: grid; flex: 1 1 13rem; gap: 0.7rem; min-width: 0; outline: none; overflow-wrap: anywhere; }
.notes > :global(:is(h3, p)), .notes > :global(.row h3) { margin: 0; }
.notes > :global(h3), .notes > :global(.row h3) { font-size: 1.05rem; }
