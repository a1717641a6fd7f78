.beside { display: flex; flex-wrap: wrap; align-items: start; gap: 1.25rem 1.75rem; }
