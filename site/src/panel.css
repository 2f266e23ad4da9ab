.panel { display: flex; flex-direction: column; gap: 1rem; min-width: 0; }
.prompt h2 { margin: 0.1rem 0 0.4rem; font-size: 1.75rem; line-height: 1.15; }
.prompt p { margin: 0; color: var(--muted-foreground); }
.prompt strong { color: var(--foreground); font-weight: 600; }
.still { font-size: 0.875rem; font-weight: 400; color: var(--muted-foreground); }
.next { min-height: 3rem; font-size: 1.05rem; }
