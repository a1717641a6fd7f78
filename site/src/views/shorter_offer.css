.offer { margin-top: 0.75rem; padding: 0.5rem 0.75rem; border-radius: 8px; background: var(--planned-faint); }
