// A small picture of a flight that's over, cropped to its route and its flag.
import ./countryside { Countryside }
import ./drawing { Point, line_through, pair, point }
import ./markers { Balloon, Flag, LaunchField }
import ./route { Route }
import ./scenery { Scenery }
import ./score { Outcome }
import ./session
import ./signs { signs_for }
import ./words

// This is the height of the balloon at its largest.
const padding = 60.0

pub view Postcard(outcome: Outcome) {
  live flight = outcome.flight
  live frame = frame_round(outcome)

  <li class="postcard">
    <div class="picture">
      <Scenery land={Countryside(session.challenge.seed, outcome.number)} frame={@frame}/>
      <svg class="marks" viewBox={@frame} aria-hidden="true">
        <LaunchField at={point(@flight.launch)}/>
        <path class="gap" d={line_through([point(@flight.landing()), point(outcome.flag)])}/>
        <Route flight={@flight} minute={F64(@flight.minutes())} flag={outcome.flag}/>
        <Balloon at={point(@flight.landing())} height={0.0}/>
        <Flag at={point(outcome.flag)}/>
      </svg>
    </div>
    <p>
      <span>
        "Flight {outcome.number} " <small>"{words.distance(outcome.miss().length())} off"</small>
      </span>
      <strong>
        "{outcome.points()}"
        <span class="sr-only">
          if outcome.points() == 1 { " point" } else { " points" }
        </span>
      </strong>
    </p>
  </li>
}

// A square viewBox that holds the route, its signs and the flag.
fn frame_round(outcome: Outcome) -> Text {
  flight = outcome.flight
  waypoints = List.filled_by(flight.legs.size + 1, done => point(flight.waypoint(done)))
  var least = point(outcome.flag), most = point(outcome.flag)
  for place in waypoints + signs_for(flight, outcome.flag).map(sign => sign.place) {
    least = least.min(place)
    most = most.max(place)
  }

  side = (most - least).max_abs_component() + 2.0 * padding
  "{pair(least.mix(most, 0.5) - side / 2.0)} {pair(Point { x: side, y: side })}"
}
