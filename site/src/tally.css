.tally { display: flex; align-items: center; gap: 0.75rem; font-variant-numeric: tabular-nums; }
ol { display: flex; gap: 0.25rem; margin: 0; padding: 0; list-style: none; }

li {
  width: 2.1rem;
  margin: 0;
  border-radius: 1rem;
  background: rgb(255 255 255 / 9%);
  font-size: 0.8rem;
  font-weight: 600;
  line-height: 1.6rem;
  text-align: center;
}

li[aria-current] { box-shadow: inset 0 0 0 1.5px var(--balloon); }
.total { margin: 0; color: var(--muted-foreground); white-space: nowrap; }
.total strong { color: var(--foreground); }

/* Forced colors drop a shadow. */
@media (forced-colors: active) {
  li[aria-current] { outline: 1.5px solid; outline-offset: -1.5px; }
}
