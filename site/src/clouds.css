.clouds { fill: currentColor; }

.vapor {
  fill-opacity: 0.92;
  stroke: currentColor;
  stroke-opacity: 0.22;
  stroke-width: 8;
  stroke-linejoin: round;
}

.shadow { fill: #0b1c1a; fill-opacity: 0.24; }
.trail { stroke: currentColor; stroke-width: 1; stroke-opacity: 0.6; }
.clouds { transition: opacity 400ms; }
.faint { opacity: 0.16; }
.glyph { width: 2.1rem; height: 1.4rem; flex: none; }

/* Forced colors may put a pale shape on white, so it takes the color of the words beside it. */
@media (forced-colors: active) {
  .glyph path { fill: currentColor; }
}
