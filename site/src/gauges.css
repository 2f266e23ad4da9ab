.gauges {
  display: grid;
  grid-template-columns: auto minmax(3rem, 1fr) auto auto;
  gap: var(--gauge-gap, 0.45rem) 0.7rem;
  margin: 0;
  padding: 0;
  list-style: none;
}

li {
  display: grid;
  grid-column: 1 / -1;
  grid-template-columns: subgrid;
  align-items: center;
  margin: 0;
}

.name { display: flex; align-items: center; gap: 0.4rem; font-weight: 600; }
.figure { font-variant-numeric: tabular-nums; line-height: 1.1; text-align: right; }
.figure small { color: var(--muted-foreground); white-space: nowrap; }
.earlier { grid-column: 1 / -1; font-size: 0.8rem; text-align: right; color: var(--muted-foreground); }
.earlier small { font-size: inherit; white-space: nowrap; }
.verdict { font-size: 0.85rem; line-height: 1.1; color: var(--muted-foreground); }
.about_right { color: var(--flag); }
.too_much, .too_little { font-weight: 700; color: #ffb199; }

.gauge {
  position: relative;
  height: var(--gauge-height, 1.1rem);
  border-radius: 4px;
  background: rgb(255 255 255 / 7%);
}

.gauge > * { position: absolute; top: 50%; translate: 0 -50%; }

.fair {
  height: 100%;
  background: linear-gradient(white 0 0) center / 1px 100% no-repeat, rgb(255 255 255 / 14%);
}

.lean { height: 55%; background: currentColor; opacity: 0.4; }

.whisker {
  height: 40%;
  border-inline: 1.5px solid white;
  background: linear-gradient(white 0 0) center / 100% 1.5px no-repeat;
}

.needle {
  width: 4px;
  height: 115%;
  translate: -50% -50%;
  border-radius: 2px;
  background: currentColor;
}

/* Habits are in a box, which on a phone leaves no room for a gauge beside its figures. */
@container habits (max-width: 24rem) {
  .gauges { grid-template-columns: auto 1fr auto; }
  li { row-gap: 0.25rem; }
  .gauge { grid-area: 2 / 1 / 3 / -1; }
}

/* Forced colors would drop these backgrounds, so they're painted in the theme's own colors. */
@media (forced-colors: active) {
  .gauge { forced-color-adjust: none; background: none; outline: 1px solid CanvasText; }
  .lean { height: 75%; background: color-mix(in srgb, CanvasText 55%, Canvas); opacity: 1; }
  .needle { width: 5px; background: CanvasText; }

  .whisker {
    border-color: CanvasText;
    background-image: linear-gradient(CanvasText 0 0);
    background-size: 100% 2px;
  }

  /* The mark at 100% is now the needle's color, so it stands out past it. */
  .fair {
    height: 150%;
    background:
      linear-gradient(CanvasText 0 0) center / 2px 100% no-repeat,
      linear-gradient(color-mix(in srgb, CanvasText 15%, Canvas) 0 0) center / 100% 66% no-repeat;
  }
}
