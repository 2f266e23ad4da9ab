// The track that a balloon leaves on the map, with a dot for each minute.
import ./drawing { Point, line_through, point, translate }
import ./flight { Flight, Leg, total_minutes }
import ./ground { Vector }
import ./signs { sign_radius, signs_for }
import ./verdicts { Reading }

// Draws as much of the route as has been flown by this minute. Its signs leave room for the flag,
// and for the balloon's landing.
pub view Route(flight: Flight, minute: F64, flag: Vector?) {
  live signs = signs_for(flight, flag)

  fn is_flown(leg: Int) -> Bool { minute >= F64(total_minutes(flight.legs[..leg + 1])) }

  <g class="route">
    for i, leg in flight.legs key i {
      flown = min(minute - F64(total_minutes(flight.legs[..i])), F64(leg.minutes))
      if flown <= 0.0 { continue }
      <Track
        leg={leg}
        start={point(flight.waypoint(i))}
        wind={point(flight.winds.at(leg.layer))}
        flown={flown}
      />
    }

    <g>
      for i, leg in flight.legs key i {
        sign = @signs[i]
        if not is_flown(i) or sign.place == sign.anchor { continue }
        line = line_through([sign.anchor, sign.place])
        <g class="tether" style.color={leg.layer.color}>
          <path class="casing" d={line}/>
          <path class="line" d={line}/>
        </g>
      }
    </g>

    // These come last, so that no later leg is drawn across one.
    <g>
      for i, leg in flight.legs key i {
        if not is_flown(i) { continue }
        <g class="sign" style.color={leg.layer.color} transform={translate(@signs[i].place)}>
          <circle r={sign_radius}/>
          <path d={leg.layer.outline} transform="scale(0.25)"/>
        </g>
      }
    </g>
  </g>
}

view Track(leg: Leg, start: Point, wind: Point, flown: F64) {
  live line = line_through([start, start + wind * flown])

  <g class="track" style.color={leg.layer.color}>
    <path class="casing" d={@line}/>
    <path class="line" d={@line}/>
    for minute in 1..=flown.floor().to_int_clamped() {
      dot = start + wind * F64(minute)
      <circle class="minute" cx={dot.x} cy={dot.y} r="3.6"/>
    }
  </g>
}

// The route as it would be if each layer had the weight that's been read for it.
pub view ImaginedRoute(flight: Flight, readings: [Reading]) {
  live line = line_through(imagined_waypoints(flight, readings))

  <g class="imagined">
    <path class="casing" d={@line}/>
    <path class="dashes" d={@line}/>
  </g>
}

fn imagined_waypoints(flight: Flight, readings: [Reading]) -> List<Point> {
  var waypoints: List<Point> = [point(flight.launch)]
  for i, leg in flight.legs {
    reading = readings.first_where(it => it.layer == leg.layer) else panic("a layer has no reading")
    waypoints.push(
      waypoints[i] + point(flight.winds.at(leg.layer)) * F64(leg.minutes) * reading.weight
    )
  }

  waypoints
}
