// The map, with the sky over it.
import ./clouds { CloudLayer }
import ./countryside { Countryside }
import ./drawing { height, width }
import ./layers { Layer }
import ./round { flight_count }
import ./scenery { Scenery }
import ./session
import ./words

pub view MapView() {
  live land_seed = session.seed * flight_count + session.game.number()
  live land = Countryside(@land_seed)

  <div class="map">
    <Scenery land={@land}/>
    <svg
      id="sky"
      viewBox="0 0 {width} {height}"
      role="img"
      aria-label="Map"
      aria-describedby="winds"
    >
      for layer in session.game.round.level.layers() { <Clouds layer={layer}/> }
      <ScaleBar/>
    </svg>
    <WindReport/>
  </div>
}

view Clouds(layer: Layer) {
  <CloudLayer
    layer={layer}
    wind={session.flight.winds.at(layer)}
    minutes={session.sky_minutes}
    is_faint={session.spotlight is some(chosen) and chosen != layer}
    has_trails={session.is_still}
  />
}

view ScaleBar() {
  live kilometer = 1000.0 / drawing.meters_per_unit

  <g class="scale" transform="translate(20 {height - 18.0})">
    <path d="M 0 -6 V 0 H {@kilometer} V -6"/>
    <text class="map-label" x={@kilometer / 2.0} y="-7">"1 km"</text>
  </g>
}

// What the clouds show, for someone who can't see them.
view WindReport() {
  <ul id="winds" class="sr-only">
    for layer in session.game.round.level.layers() {
      <li>"{layer.title} drift {words.offset(session.flight.winds.at(layer))} a minute."</li>
    }
  </ul>
}
