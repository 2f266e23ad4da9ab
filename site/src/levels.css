.levels { display: grid; gap: 0.6rem; }

.level {
  display: grid;
  grid-template-columns: 1fr auto;
  gap: 0.2rem 1rem;
  height: auto;
  padding: 0.8rem 1rem;
  text-align: left;
  white-space: normal;
}

.level strong { font: 700 1.25rem var(--font-heading); }
.level small { grid-column: 1 / -1; font-weight: 400; color: var(--muted-foreground); }
.glyphs { display: flex; gap: 0.3rem; }
