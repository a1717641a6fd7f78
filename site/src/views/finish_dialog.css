label + label { padding-top: 0.5rem; border-top: 1px solid var(--rule); }
