.strip {
  --lane: clamp(2.3rem, 6.2dvh, 3.6rem);
  display: grid;
  grid-template-columns: auto 1fr;
  border-radius: var(--radius);
  background: linear-gradient(#141f45, #2b3f6e);
  box-shadow: inset 0 0 0 1px rgb(255 255 255 / 10%);
}

.lanes { display: grid; }

.lane {
  display: flex;
  align-items: center;
  gap: 0.45rem;
  justify-content: start;
  height: var(--lane);
  padding: 0 0.6rem;
  border-radius: var(--radius);
  font-size: 0.875rem;
  font-weight: 600;
  line-height: 1.15;
  text-align: left;
}

.lane small { display: block; font-size: 0.7rem; font-weight: 400; color: #b9c4e0; }
.lane:disabled { opacity: 1; }
.lane:hover:enabled { background: rgb(255 255 255 / 8%); }

.lane[aria-pressed="true"] {
  background: rgb(255 255 255 / 16%);
  box-shadow: inset 0 0 0 1.5px white;
}

.track {
  --lane-line: rgb(255 255 255 / 13%);
  position: relative;
  margin: 0 0.9rem 0 0.4rem;
  background: linear-gradient(var(--lane-line) 1px, transparent 0) 0 calc(var(--lane) / 2) / 100% var(--lane);
}

.sealed {
  position: absolute;
  inset: 50% auto auto 50%;
  translate: -50% -50%;
  margin: 0;
  padding: 0.4rem 0.8rem;
  border-radius: 1rem;
  background: #111a38;
  font: italic 0.9rem var(--font-heading);
  color: #c9d2ea;
  white-space: nowrap;
}

.caption {
  grid-column: 1 / -1;
  margin: 0;
  padding: 0.3rem 0.7rem;
  border-top: 2px solid #6f9460;
  border-radius: 0 0 var(--radius) var(--radius);
  background: #233f33;
  font-size: 0.8rem;
  color: #d5e4cd;
}

.profile { position: absolute; inset: 0; width: 100%; height: 100%; overflow: visible; }

.profile path {
  fill: rgb(255 255 255 / 6%);
  stroke: #aab6d8;
  stroke-width: 1.5;
  vector-effect: non-scaling-stroke;
}

ol { margin: 0; padding: 0; list-style: none; }

.leg {
  position: absolute;
  margin: 0;
  translate: 0 50%;
  border-radius: 5px;
  color: var(--night);
  font-size: 1rem;
  font-weight: 700;
  line-height: 1.6rem;
  text-align: center;
}

.little-balloon { position: absolute; width: 1.5rem; translate: -50% -0.55rem; }

@media (max-width: 40rem) {
  .strip { --lane: 2.2rem; }
}

@media (max-width: 40rem) and (max-height: 46rem), (max-height: 34rem) {
  .strip { --lane: 1.8rem; }
  .lane { min-height: 0; font-size: 0.8rem; line-height: 1.05; }
  .caption { padding-block: 0.1rem; font-size: 0.75rem; }
}

/* Forced colors would drop these backgrounds, so they're painted in the theme's own colors. */
@media (forced-colors: active) {
  .track { forced-color-adjust: none; --lane-line: CanvasText; }
  .sealed { background: Canvas; color: CanvasText; }
  .profile path { fill: none; stroke: CanvasText; }
  .leg { outline: 1px solid Canvas; background-color: CanvasText !important; color: Canvas; }

  /* The look gives a pressed button's words, and so its shape, the color that goes on this one. */
  .lane[aria-pressed="true"], .lane[aria-pressed="true"]:hover { background: Highlight; }
  .lane[aria-pressed="true"] small { color: inherit; }
}
