// The clouds. All those in one layer move together, with exactly that layer's wind.
import random
import ./drawing { Point, line_through, point, translate }
import ./ground { Vector }
import ./layers { Layer }

// A cloud that drifts this far off one edge of the map comes back in at the other.
const overhang = 70.0
const sky_size = Point { x: drawing.width, y: drawing.height } + 2.0 * overhang
const columns = 5
const rows = 3

// In a still sky, each cloud trails a dot for each of its last few minutes.
const trail_minutes = 5

data Cloud { home: Point, size: F64, tilt: F64 }

// One cloud goes in each cell of a grid, so that every layer has some in every part of the map.
fn form_clouds(layer: Layer) -> List<Cloud> {
  var rng = random.new(Int(layer))
  List.filled_by(columns * rows, i => {
    cell = Point { x: F64(i % columns) + 0.7 * rng.float(), y: F64(i / columns) + rng.float() }

    home = Point { x: cell.x * sky_size.x / F64(columns), y: cell.y * sky_size.y / F64(rows) }
    Cloud { home, size: 0.7 + 0.35 * rng.float(), tilt: 16.0 * (rng.float() - 0.5) }
  })
}

fn wrapped(place: Point) -> Point {
  Point { x: place.x.floor_mod(sky_size.x), y: place.y.floor_mod(sky_size.y) } - overhang
}

pub view CloudLayer(layer: Layer, wind: Vector, minutes: F64, is_faint: Bool, has_trails: Bool) {
  live clouds = form_clouds(layer)

  <g class="clouds {layer.name}" class.faint={is_faint} style.color={layer.color}>
    for i, cloud in @clouds key i {
      <g class="cloud" transform={translate(wrapped(cloud.home + point(wind) * minutes))}>
        if has_trails { <Trail wind={wind}/> }
        <CloudShape layer={layer} cloud={cloud} wind={wind}/>
      </g>
    }
  </g>
}

// Each cloud lies along its wind, since a shape that pointed any other way would mislead. A higher
// one throws its shadow further.
view CloudShape(layer: Layer, cloud: Cloud, wind: Vector) {
  live heading = F64(wind.y).atan2(F64(wind.x)).to_degrees()
  live pose = "rotate({@heading + cloud.tilt}) scale({cloud.size})"
  live shadow = Point { x: 3.0, y: 4.0 } * layer.height()

  <path class="shadow" d={layer.outline} transform="{translate(@shadow)} {@pose}"/>
  <path class="vapor" d={layer.outline} transform={@pose}/>
}

view Trail(wind: Vector) {
  <path class="trail" d={line_through([Point.zero(), point(wind.times(-trail_minutes))])}/>
  for ago in 1..=trail_minutes {
    was_at = point(wind.times(-ago))
    <circle cx={was_at.x} cy={was_at.y} r="2.2"/>
  }
}

// A layer's cloud in miniature, to stand beside its name or its color.
pub view Glyph(layer: Layer) {
  <svg class="glyph" viewBox="-42 -28 84 56" aria-hidden="true">
    <path d={layer.outline} fill={layer.color}/>
  </svg>
}
