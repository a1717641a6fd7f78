b { min-width: 1.5rem; }
.tags { align-items: baseline; min-width: 0; }
label + label { padding-top: 0.5rem; border-top: 1px solid var(--rule); }
