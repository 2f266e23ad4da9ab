.casing, .line { fill: none; stroke-linecap: round; }
.casing { stroke: var(--night); stroke-width: 7; stroke-opacity: 0.75; }
.line { stroke: currentColor; stroke-width: 3.5; }
.minute { fill: currentColor; stroke: var(--night); stroke-width: 1.2; }
.tether .casing { stroke-width: 4; }
.tether .line { stroke-width: 1.5; }
.sign circle { fill: var(--night); stroke: currentColor; stroke-width: 1.5; }
.sign path { fill: currentColor; }

.imagined { fill: none; stroke-linejoin: round; animation: appear 600ms; }
.imagined .casing { stroke-width: 5; stroke-opacity: 0.45; }
.dashes { stroke: var(--flag); stroke-width: 2.2; stroke-dasharray: 7 6; }
