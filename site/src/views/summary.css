.summary {
  display: grid;
  grid-template-columns: repeat(3, 1fr) 2fr;
  gap: 1rem 2rem;
  margin: 0;
}

dt, .detail { color: var(--muted-foreground); font-size: 0.82rem; }
dd { margin: 0; }

.figure { font: 600 2.1rem/1.2 var(--font-heading); }
.figure small { color: var(--muted-foreground); font-size: 1.1rem; font-weight: 400; }

.step { position: relative; }

.step::after {
  content: "";
  position: absolute;
  top: calc(50% - 0.5rem);
  right: 0.75rem;
  width: 1rem;
  height: 1rem;
  border: solid var(--border);
  border-width: 2px 2px 0 0;
  rotate: 45deg;
}

progress { width: 100%; }

@media print { .step::after { display: none; } }

@media (max-width: 46rem) {
  .summary { grid-template-columns: repeat(3, 1fr); gap: 1rem; }
  .step::after { display: none; }
  .progress { grid-column: 1 / -1; }
}
