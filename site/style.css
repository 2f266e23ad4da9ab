@import "stet/look";

@palette { color: #d9432b; gray: cool }

:root {
  --font-heading: "Iowan Old Style", "Palatino Linotype", Palatino, Georgia, serif;
  --font-size: 15px;
  --radius: 10px;
  --night: #0d1428;
  --balloon: #ef4b30;
  --flag: #b9ff66;

  /* The map's markers are drawn larger when the map itself is small. */
  --map-zoom: 1;
}

body { background: var(--night); }

.page {
  --panel-width: clamp(22.5rem, 34vw, 26rem);
  --gutter: 1.5rem;
  --map-width: max(30rem, (100dvh - 6.25rem) * 4 / 3);
  --muted-foreground: #b3bdd6;
  --background: var(--night);
  --card: #17203c;
  --popover: #17203c;
  --muted: #222d4f;
  --secondary: #263254;
  --accent: #303e66;
  --border: #2f3b5e;
  min-height: 100dvh;
  padding: 0 max(var(--gutter), (100% - var(--map-width) - var(--panel-width) - var(--gutter)) / 2) var(--gutter);
  background: radial-gradient(120% 70% at 50% 115%, #4a2f47, transparent), var(--night);
}

.masthead { display: flex; align-items: center; gap: 0.5rem 1.25rem; min-height: 4.5rem; }
.masthead h1 { margin: 0; font-size: 1.5rem; }
.masthead nav { display: flex; margin-left: auto; }

.board {
  display: grid;
  grid-template-columns: minmax(0, 1fr) var(--panel-width);
  gap: var(--gutter);
  align-items: start;
}

h2 { font-family: var(--font-heading); }

/* A dialog's heading takes the focus, since a short screen would scroll down to a button that did. */
dialog h2 { outline: none; }

.map-label {
  fill: white;
  font-size: calc(14px * var(--map-zoom));
  font-weight: 700;
  text-anchor: middle;
  paint-order: stroke;
  stroke: var(--night);
  stroke-width: 3.5;
  stroke-linejoin: round;
}

@keyframes appear { from { opacity: 0; } }

.eyebrow { font-size: 0.75rem; font-weight: 600; letter-spacing: 0.1em; text-transform: uppercase; }

@media (max-width: 76rem) {
  .opener-label { display: none; }
}

/* On a small screen, the main button is at the bottom, where a notice would cover it. */
@media (max-width: 56rem), (max-height: 34rem) {
  .toasts { --toasts-inset: 0.25rem 1rem auto auto; }
}

@media (max-width: 52rem) {
  .masthead { display: grid; grid-template-columns: 1fr auto; gap: 0; padding: 0.25rem 0 0.6rem; }
  .masthead nav { grid-area: 1 / 2; }
  .masthead .tally { grid-column: 1 / -1; }
}

@media (max-width: 56rem) and (orientation: portrait), (max-width: 40rem) {
  .page { --gutter: 0.75rem; padding-inline: var(--gutter); }
  .board { grid-template-columns: minmax(0, 1fr); }

  /* The map takes the height that the rest leaves, so the plan and the button stay in sight. */
  .page { --rest-height: 37rem; }
  .map { margin: 0 auto; width: min(100%, max(15rem, (100svh - var(--rest-height)) * 4 / 3)); }
}

@media (max-width: 40rem) {
  :root { --map-zoom: 1.5; }
  .masthead { min-height: 3rem; }
  .masthead h1 { font-size: 1.05rem; }
  .masthead nav button { padding-inline: 0.5rem; }
  .page { --rest-height: 28.5rem; }
}

@media (max-width: 40rem) and (max-height: 46rem) {
  .page { --rest-height: 22.5rem; }
}

/* A short screen hides the line that names the round, so a drill's name takes the title's place. */
.drill-name { display: none; margin: 0; font: 700 0.95rem / 1.1 var(--font-heading); }

@media (max-width: 40rem) and (max-height: 46rem), (max-height: 34rem) {
  .drill-name { display: block; }

  h1:has(+ .drill-name) {
    position: absolute;
    width: 1px;
    height: 1px;
    overflow: hidden;
    clip-path: inset(50%);
  }
}

/* A phone that's held sideways has the map beside the panel, under a single row. */
@media (max-height: 34rem) and (orientation: landscape) and (min-width: 34rem) {
  :root { --map-zoom: 1.5; }
  .page { --gutter: 0.75rem; padding-inline: var(--gutter); }
  .masthead { display: flex; gap: 0.75rem; min-height: 2.75rem; padding: 0; }
  .masthead h1 { overflow: hidden; font-size: 1rem; text-overflow: ellipsis; white-space: nowrap; }
  .page { --map-width: calc((100svh - 3.25rem) * 4 / 3); }
  .board { grid-template-columns: minmax(0, var(--map-width)) minmax(18.25rem, 1fr); }
  .map { width: 100%; }
}
