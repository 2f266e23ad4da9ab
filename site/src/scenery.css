/* The land is kept dark and soft, so that every layer of cloud stands out against it. */
.scenery { background: #456b47; }
.field { stroke: #2c4c37; stroke-width: 1.3; stroke-linejoin: round; }
.crop-0 { fill: #4b7049; }
.crop-1 { fill: #3f6647; }
.crop-2 { fill: #557a4b; }
.crop-3 { fill: #6c7a48; }
.crop-4 { fill: #477052; }
.crop-5 { fill: #5f7b4f; }
.furrow { fill: rgb(20 40 25 / 14%); }
.tree-shadows { fill: #213d2f; }
.trees { fill: #2f593e; }
.banks, .river, .roads { fill: none; stroke-linecap: round; }
.banks { stroke: #2f5443; stroke-width: 19; }
.river { stroke: #3f7590; stroke-width: 11; }
.roads { stroke: #a39b74; stroke-width: 2.4; }
.houses { fill: #c0876a; stroke: #3a352c; stroke-width: 0.7; }

.village {
  font: italic calc(14px * var(--map-zoom)) var(--font-heading);
  fill: #e4e6c9;
  text-anchor: middle;
  paint-order: stroke;
  stroke: rgb(25 45 32 / 70%);
  stroke-width: 3;
  stroke-linejoin: round;
}

.patterns { position: absolute; width: 0; height: 0; }
