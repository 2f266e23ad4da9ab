.map {
  position: relative;
  aspect-ratio: 4 / 3;
  border-radius: 14px;
  box-shadow: 0 0 0 1px rgb(255 255 255 / 14%), 0 18px 50px rgb(0 0 0 / 45%);
  user-select: none;
}

.map > :global(svg) {
  position: absolute;
  inset: 0;
  width: 100%;
  height: 100%;
  border-radius: inherit;
}

/* The sky is painted by itself, and the land under it is left alone. */
#sky { will-change: transform; transition: background-color 600ms; }
.landed #sky { background-color: rgb(13 20 40 / 35%); }

.aiming { cursor: crosshair; touch-action: none; }

/* What's drawn comes and goes, so the pointer always deals with the map itself. */
#sky :global(g) { pointer-events: none; }

/* The sky would cut off a pole that's on its very edge, or in one of its round corners. */
.over-sky { overflow: visible; pointer-events: none; }

.scale path { fill: none; stroke: white; stroke-width: 2; }
