.logbook { width: min(48rem, 100vw - 1.5rem); max-width: none; }
