.levels { display: grid; gap: 0.6rem; }

.level {
  display: grid;
  grid-template-columns: 1fr auto;
  gap: 0.2rem 1rem;
  height: auto;
  padding: 0.8rem 1rem;
  text-align: left;
  white-space: normal;
}

.level strong { font: 700 1.25rem var(--font-heading); }
.level small { grid-column: 1 / -1; font-weight: 400; color: var(--muted-foreground); }
.glyphs { display: flex; gap: 0.3rem; }

h3 { margin: 1.25rem 0 0.25rem; font-size: 0.95rem; }
h3 + p { margin: 0; font-size: 0.85rem; }

.drills { display: grid; grid-template-columns: repeat(4, 1fr); gap: 0.3rem; margin-top: 0.6rem; }
.drills h4 { grid-column: 1 / -1; margin: 0; font: 700 1rem var(--font-heading); }
.drills button { flex-direction: column; gap: 0.1rem; height: auto; padding: 0.4rem 0; }
