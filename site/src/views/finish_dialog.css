b { min-width: 1.5rem; }
.tags { align-items: baseline; min-width: 0; }
