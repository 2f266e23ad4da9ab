// The things that stand on the map. Each is drawn with its foot at the place that it marks.
// signs.stet has the room that the balloon and the flag take up.
import ./drawing { Point, pair, translate }
import ./score

// A balloon that's higher is drawn larger, and further above its shadow.
pub view Balloon(at: Point, height: F64) {
  <g class="balloon" transform={translate(at)}>
    <g class="marker">
      <ellipse class="shadow" rx="11" ry="4.5"/>
      <g transform="translate(0 {-2.5 * height}) scale({0.8 + 0.06 * height})"><BalloonShape/></g>
    </g>
  </g>
}

pub view BalloonShape() {
  <path class="ropes" d="M -3 -6 L -6 -15 M 3 -6 L 6 -15"/>
  <rect class="basket" x="-4" y="-7" width="8" height="7" rx="1.5"/>
  <path
    class="envelope"
    d="M -6 -14 C -10 -22 -20 -28 -20 -39 A 20 19 0 0 1 20 -39 C 20 -28 10 -22 6 -14 Z"
  />
  <path class="pale-gore" d="M -3.6 -14 C -7 -24 -21 -52 0 -58 C 21 -52 7 -24 3.6 -14 Z"/>
  <path class="middle-gore" d="M -1.2 -14 C -3 -26 -8.5 -52 0 -58 C 8.5 -52 3 -26 1.2 -14 Z"/>
  <path
    class="shade"
    d="M 6 -14 C 10 -22 20 -28 20 -39 A 20 19 0 0 0 7 -56.8 C 19 -44 10 -28 2 -14 Z"
  />
}

pub view LaunchField(at: Point) {
  <g class="launch" transform={translate(at)}>
    <g class="marker">
      <circle r="13"/>
      <circle class="peg" r="3"/>
    </g>
  </g>
}

// Rings round the landing, at the distances that score 100, 75 and 50 points. Their labels go on
// the side that's `ahead`, where the route is least likely to cover them.
pub view Target(at: Point, ahead: Point) {
  <g class="target" transform={translate(at)}>
    for points_lost in [0, 25, 50] {
      meters = score.bullseye_meters + points_lost * score.meters_per_point
      radius = F64(meters) / drawing.meters_per_unit
      <circle r={radius}/>
      label = toward_labels(at, ahead) * radius
      if points_lost > 0 and drawing.meters(at + label).is_on_map(margin: 400) {
        <text class="map-label" x={label.x} y={label.y + 4.0}>
          "{score.points_for(meters)} points"
        </text>
      }
    }
  </g>
}

// On a phone, a label is wider than the gap between two rings. So the labels go at least 30° off
// the level, which puts them a line apart however wide their font is. They lean away from the
// nearer edge of the map, where they'd be left out.
fn toward_labels(at: Point, ahead: Point) -> Point {
  heading = ahead.normalize_or_zero()
  if heading.y.abs() >= 0.5 { return heading }
  slant = drawing.polar(1.0, 30.0.to_radians())
  Point {
    x: if ahead.x < 0.0 { -slant.x } else { slant.x },
    y: if at.y < drawing.height / 2.0 { slant.y } else { -slant.y },
  }
}

// From a flag's foot to the far corner of its cloth, at its largest, which is on a phone.
pub const flag_reach = Point { x: 37.0, y: -49.0 }

// A flag stands up and flies east, unless that would take it off the map. This is -1 along each
// axis on which it's mirrored, and otherwise 1.
pub fn flag_mirror(foot: Point) -> Point {
  tip = foot + flag_reach
  Point {
    x: if tip.x > drawing.width { -1.0 } else { 1.0 },
    y: if tip.y < 0.0 { -1.0 } else { 1.0 },
  }
}

pub view Flag(at: Point) {
  <g class="flag" transform="{translate(at)} scale({pair(flag_mirror(at))})">
    <g class="marker">
      <circle class="foot" r="4"/>
      <path class="pole-edge" d="M 0 0 V -36"/>
      <path class="pole" d="M 0 0 V -36"/>
      <path class="cloth" d="M 1.5 -36 Q 14 -35 28 -27 Q 14 -22 1.5 -17 Z"/>
    </g>
  </g>
}
