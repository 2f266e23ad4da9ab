.logbook { width: min(52rem, 100vw - 1.5rem); max-width: none; }
.logbook > h3 { margin: 1rem 0 0.5rem; font-size: 0.95rem; }
.logbook :global(tbody td:nth-child(2)) { white-space: normal; }
.unfinished { display: flex; flex-wrap: wrap; gap: 0.5rem; }

.unfinished button {
  max-width: 100%;
  height: auto;
  padding-block: 0.45rem;
  text-align: left;
  white-space: normal;
}

/* The columns have to be close for all eight to fit the narrowest table. */
@media (min-width: 769px) {
  .logbook :global(:is(th + th, td + td)) { padding-inline-start: 0; }

  /* The padding is for the button's focus ring, which the table would cut off. */
  .logbook :global(td:nth-child(8)) { padding-inline-end: 0.3rem; text-align: end; }
}

/* This is where the table's rows become cards. Each has its percents side by side. */
@media (max-width: 768px) {
  .logbook { padding-inline: 1rem; }

  .logbook :global(tbody tr:has(td + td)) {
    display: grid;
    grid-template-columns: repeat(4, minmax(0, 1fr));
    gap: 0.3rem 0.25rem;
  }

  .logbook :global(tbody td + td) { grid-row: 3; padding: 0; }
  .logbook :global(tbody td + td::before) { display: block; float: none; width: auto; margin: 0; }
  .logbook :global(tbody td:nth-child(1)) { grid-area: 1 / 1 / auto / 3; align-self: center; }
  .logbook :global(tbody td:nth-child(2)) { grid-area: 2 / 1 / auto / 4; }
  .logbook :global(tbody td:nth-child(3)) { grid-area: 2 / 4; }
  .logbook :global(tbody td:nth-child(8)) { grid-area: 1 / 3 / auto / -1; text-align: end; }
}
