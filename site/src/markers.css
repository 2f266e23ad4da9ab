.marker { scale: calc(0.5 + var(--map-zoom) / 2); }
.shadow { fill: #08150f; fill-opacity: 0.5; }

.ropes { stroke: #fff3dc; stroke-width: 1.2; }
.basket { fill: #c98c4b; stroke: var(--night); stroke-width: 1; }
.envelope { fill: var(--balloon); stroke: var(--night); stroke-width: 2.6; paint-order: stroke; }
.pale-gore { fill: #fff3dc; }
.middle-gore { fill: var(--balloon); }
.shade { fill: #3a0c14; fill-opacity: 0.22; }

.launch circle { fill: rgb(13 20 40 / 45%); stroke: white; stroke-width: 2; }
.launch .peg { fill: white; stroke: none; }

.foot { fill: var(--night); stroke: white; stroke-width: 2; }
.pole-edge { stroke: var(--night); stroke-width: 5; stroke-linecap: round; }
.pole { stroke: white; stroke-width: 2.2; stroke-linecap: round; }
.cloth { fill: var(--flag); stroke: var(--night); stroke-width: 1.5; stroke-linejoin: round; }

.target { animation: appear 600ms; }
.target circle { fill: rgb(255 255 255 / 7%); stroke: rgb(255 255 255 / 50%); stroke-width: 1; }
.target text { font-size: calc(11px * var(--map-zoom)); font-weight: 400; stroke-opacity: 0.6; }
