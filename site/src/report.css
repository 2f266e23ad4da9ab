.report { animation: appear 500ms; }

.findings { --gauge-gap: 1rem; --gauge-height: 1.5rem; display: grid; gap: 1rem; }
.findings :is(h2, h3, p) { margin: 0; }
.findings h2 { font-size: 1.5rem; outline: none; }
.findings h3 { font-size: 0.95rem; }
.eyebrow, .key { color: var(--muted-foreground); }
.points { font-size: 3.5rem; line-height: 1.1; color: var(--flag); }
.findings .advice { margin-top: 0.5rem; font: italic 1.35rem / 1.3 var(--font-heading); }
.findings .caution { margin-top: 0.5rem; }
.key { font-size: 0.8rem; }
.actions { display: flex; flex-wrap: wrap; gap: 0.6rem; }
.actions > :global(button) { flex: 1; min-height: 3rem; }

.postcards {
  display: grid;
  grid-template-columns: repeat(3, 1fr);
  gap: 0.75rem;
  margin: 0;
  padding: 0;
  list-style: none;
}

.board.report { grid-template-columns: 30rem minmax(0, 1fr); gap: 2rem; }

/* The pictures stand beside both the findings and the habits under them. */
@media not (max-width: 68rem) {
  .report:has(> :global(.habits)) { grid-template-rows: auto 1fr; }
  .report:has(> :global(.habits)) .postcards { grid-area: 1 / 2 / 3; }
}

@media (max-width: 68rem) {
  .board.report { grid-template-columns: minmax(0, 1fr); }
}

@media (max-width: 40rem) {
  .postcards { grid-template-columns: repeat(2, 1fr); }
}
