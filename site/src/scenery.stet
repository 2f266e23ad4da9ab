// The land, seen from above. It has an <svg> of its own, which isn't repainted as the clouds move.
import ./countryside { Countryside }

// `frame` is the viewBox of the part to show.
pub view Scenery(land: Countryside, frame: Str) {
  <svg class="scenery" viewBox={frame} aria-hidden="true">
    for i, crop in land.crops key i { <path class="field crop-{i}" d={crop}/> }
    <path fill="url(#furrows)" d={land.crops[0] + land.crops[3]}/>
    <path class="tree-shadows" d={land.trees} transform="translate(2 2.5)"/>
    <path class="trees" d={land.trees}/>
    <path class="banks" d={land.river}/>
    <path class="river" d={land.river}/>
    <path class="roads" d={land.roads}/>
    <path class="houses" d={land.houses}/>
    for village in land.villages {
      <text class="village" x={village.center.x} y={village.center.y + 40.0}>{village.name}</text>
    }
  </svg>
}

// The page draws this once, and every Scenery refers to it.
pub view Furrows() {
  <svg class="patterns" aria-hidden="true">
    <defs>
      <pattern
        id="furrows"
        width="5"
        height="5"
        patternUnits="userSpaceOnUse"
        patternTransform="rotate(35)"
      >
        <rect class="furrow" width="1.4" height="5"/>
      </pattern>
    </defs>
  </svg>
}
