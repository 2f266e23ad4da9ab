.logbook { width: min(48rem, 100vw - 1.5rem); max-width: none; }
.logbook > h3 { margin: 1rem 0 0.5rem; font-size: 0.95rem; }
.unfinished { display: flex; flex-wrap: wrap; gap: 0.5rem; }
.unfinished button { height: auto; padding-block: 0.45rem; text-align: left; white-space: normal; }
