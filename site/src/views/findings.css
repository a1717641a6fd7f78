.finding, .unusable {
  padding: 0.65rem 0.8rem;
  border: 1px solid color-mix(in srgb, var(--indirect) 55%, transparent);
  border-radius: 8px;
  background: var(--indirect-faint);
}

.finding { display: grid; grid-template-columns: minmax(0, 1fr); gap: 0.35rem; width: 100%; text-align: start; }
.finding:hover { border-color: var(--foreground); }
.finding small { display: flex; align-items: center; justify-content: space-between; color: inherit; }
