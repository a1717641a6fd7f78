.fields { display: grid; gap: 0.5rem; }
.fields > button { justify-self: start; }
.fields :global(li) { padding: 0; border: 0; background: none; box-shadow: none; }

.field { display: flex; flex: 1; gap: 0.25rem; }
.field input { flex: 1; min-width: 0; }
