ul { display: grid; gap: 0.6rem; margin: 0; padding: 0; list-style: none; outline: none; }
li { display: flex; align-items: end; justify-content: space-between; gap: 0.5rem; margin: 0; }
