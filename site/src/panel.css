.panel { position: relative; display: flex; flex-direction: column; gap: 1rem; min-width: 0; }
.prompt h2 { margin: 0.1rem 0 0.4rem; font-size: 1.75rem; line-height: 1.15; }
.prompt p { margin: 0; color: var(--muted-foreground); }
.prompt strong { color: var(--foreground); font-weight: 600; }
.still { font-size: 0.875rem; font-weight: 400; color: var(--muted-foreground); }
.next { min-height: 3rem; font-size: 1.05rem; }

/* The prompt keeps its height, so that the strip doesn't jump from one stage to the next. */
.prompt { min-height: 7.6rem; }
.prompt:has(.headline) { min-height: 0; }
.headline { display: flex; align-items: baseline; justify-content: space-between; gap: 1rem; }
.prompt .points { font: 700 1.4rem var(--font-heading); color: var(--flag); white-space: nowrap; }

.hunch { display: grid; gap: 0.6rem; animation: appear 600ms; }
.hunch h3 { margin: 0; font-size: 0.95rem; }
.hunch p { margin: 0; font-size: 0.8rem; color: var(--muted-foreground); }

/* On a phone, the map, the strip and the button all have to be in sight at once. */
@media (max-width: 40rem) {
  .panel { gap: 0.6rem; }
  .prompt { min-height: 6.4rem; font-size: 0.875rem; line-height: 1.35; }
  .prompt h2 { margin: 0 0 0.2rem; font-size: 1.35rem; }
}

/* Only the debrief is too long for that. Until then, a button that stuck could cover the plan. */
@media (max-width: 56rem), (max-height: 34rem) {
  .prompt, .hunch { order: -1; }
  .panel:has(.hunch) .next { position: sticky; bottom: 0.5rem; }
}

/* A short screen leaves out what the tally and "How to play" also say. */
@media (max-width: 40rem) and (max-height: 46rem), (max-height: 34rem) {
  .panel { gap: 0.4rem; }
  .prompt { min-height: 3.7rem; font-size: 0.8rem; line-height: 1.3; }
  .prompt h2, .prompt .points { margin: 0; font-size: 1.15rem; }
  .next { min-height: 2.75rem; }

  .eyebrow, .lesson {
    position: absolute;
    width: 1px;
    height: 1px;
    overflow: hidden;
    clip-path: inset(50%);
  }
}
