// The track that a balloon leaves on the map, with a dot for each minute.
import ./drawing { Point, line_through, point, translate }
import ./flight { Flight, Leg }

// Draws as much of the route as has been flown by this minute.
pub view Route(flight: Flight, minute: F64) {
  <g class="route">
    for i, leg in flight.legs key i {
      flown = min(minute - F64(flight.minutes_before(i)), F64(leg.minutes))
      if flown <= 0.0 { continue }
      <Track
        leg={leg}
        start={point(flight.waypoint(i))}
        wind={point(flight.winds.at(leg.layer))}
        flown={flown}
      />
    }
  </g>
}

view Track(leg: Leg, start: Point, wind: Point, flown: F64) {
  live line = line_through([start, start + wind * flown])

  <g class="track" style.color={leg.layer.color}>
    <path class="casing" d={@line}/>
    <path class="line" d={@line}/>
    for minute in 1..=flown.floor().to_int_clamped() {
      dot = start + wind * F64(minute)
      <circle class="minute" cx={dot.x} cy={dot.y} r="3.6"/>
    }
    if flown == F64(leg.minutes) {
      // The sign has the layer's shape, so that the legs aren't told apart by color alone.
      <g class="badge" transform={translate(start + wind * flown / 2.0)}>
        <circle r="13"/>
        <path d={leg.layer.outline} transform="scale(0.26)"/>
      </g>
    }
  </g>
}
