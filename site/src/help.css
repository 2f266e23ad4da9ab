figure { margin: 0; }
svg { display: block; width: 100%; border-radius: var(--radius); background: #35563f; }
figcaption { margin-top: 0.4rem; font-size: 0.8rem; color: var(--muted-foreground); }
ol { display: grid; gap: 0.5rem; margin: 1rem 0; padding-left: 1.3rem; }
