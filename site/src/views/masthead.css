.masthead { display: flex; flex-wrap: wrap; align-items: center; gap: 0.5rem 0.9rem; }

.logo {
  display: grid;
  place-items: center;
  width: 3.2rem;
  height: 3.2rem;
  border-radius: 12px;
  background: var(--run);
  color: var(--card);
}

.logo :global(svg) { width: 1.7rem; height: 1.7rem; }

.names { flex: 1 1 17rem; min-width: 0; }

h1 {
  margin: 0;
  color: var(--primary-text);
  font: 700 0.72rem var(--font-sans);
  letter-spacing: 0.08em;
  text-transform: uppercase;
}

.names :global(input) {
  width: 100%;
  height: auto;
  margin-inline-start: -0.3rem;
  padding: 0 0.25rem;
  border-color: transparent;
  background: none;
  box-shadow: none;
  font: 600 clamp(1.35rem, 3vw, 1.85rem) / 1.25 var(--font-heading);
  text-overflow: ellipsis;
}

.names :global(input:hover) { border-color: var(--input); }
.names :global(.printed) { font: 600 1.35rem / 1.25 var(--font-heading); }

.pitch { max-width: 21rem; margin: 0 1rem; color: var(--muted-foreground); font-size: 0.85rem; }
.tools { --gap: 0.25rem; margin-inline-start: auto; }

@media (max-width: 64rem) { .pitch { flex: 1 1 11rem; margin: 0; font-size: 0.75rem; } }
