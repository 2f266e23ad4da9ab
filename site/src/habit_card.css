.habits {
  --gauge-gap: 0.7rem;
  container: habits / inline-size;
  display: grid;
  gap: 0.75rem;
  padding: 0.9rem;
  border: 1px solid var(--border);
  border-radius: var(--radius);
  background: rgb(255 255 255 / 5%);
}

.habits :is(h3, p) { margin: 0; }
.habits h3 { font: 700 1.25rem var(--font-heading); }
.habits .basis { margin-top: -0.6rem; color: var(--muted-foreground); }
.advice { font: italic 1.1rem / 1.3 var(--font-heading); }
.key { font-size: 0.8rem; color: var(--muted-foreground); }
.drill { min-height: 3rem; }
