.trial-label { display: flex; align-items: baseline; gap: 0.5rem; min-width: 0; }
b { flex: none; min-width: 1.3rem; text-align: end; }
.tags { min-width: 0; }

.is-compact { flex-wrap: wrap; gap: 0.3rem; }
.is-compact b { min-width: 1.5rem; text-align: start; }
.is-compact .tags { display: contents; }
