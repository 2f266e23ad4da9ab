.postcard {
  margin: 0;
  overflow: hidden;
  border-radius: var(--radius);
  background: rgb(255 255 255 / 8%);
}

.picture { position: relative; aspect-ratio: 1; }
.picture > :global(svg) { position: absolute; inset: 0; width: 100%; height: 100%; }
.marks { background: rgb(13 20 40 / 35%); }
.gap { stroke: var(--flag); stroke-width: 3; stroke-dasharray: 0 7; stroke-linecap: round; }

p {
  display: flex;
  align-items: center;
  justify-content: space-between;
  margin: 0;
  padding: 0.45rem 0.7rem;
  line-height: 1.25;
}

small { display: block; color: var(--muted-foreground); }
strong { font: 700 1.4rem var(--font-heading); color: var(--flag); }
