// The map, with the sky over it.
import ./aiming
import ./clouds { CloudLayer }
import ./countryside { Countryside }
import ./drawing { height, point, width }
import ./ground { Vector }
import ./layers { Layer }
import ./markers { Balloon, Flag, LaunchField, Target }
import ./route { ImaginedRoute, Route }
import ./scenery { Scenery }
import ./session
import ./sky
import ./spotlight
import ./words

pub view MapView() {
  live number = session.game.number()
  live land = Countryside(session.challenge.seed, @number)
  live frame = "0 0 {width} {height}"

  <div class="map" class.landed={session.game.stage == :landed}>
    <Scenery land={@land} frame={@frame}/>
    <svg
      id="sky"
      viewBox={@frame}
      class.aiming={session.game.stage == :planning}
      role="application"
      tabindex="0"
      aria-label="Map"
      aria-describedby="winds"
      on.pointerdown={aiming.press(event)}
      on.pointermove={aiming.drag(event)}
      on.pointerup={aiming.release(event)}
      on.pointercancel={aiming.release(event)}
      on.keydown={aiming.nudge(event)}
      on.keydown.enter.prevent={session.launch()}
    >
      if session.winds is some(winds) {
        for layer in session.game.level().layers() {
          <Clouds layer={layer} wind={winds.at(layer)}/>
        }
      }
      if session.hunch is some(readings) and session.flown is some(flight) {
        landing = flight.landing()
        last_turn = flight.waypoint(flight.legs.size - 1)
        <Target at={point(landing)} ahead={point(landing.minus(last_turn))}/>
        <ImaginedRoute flight={flight} readings={readings}/>
      }
      <LaunchField at={point(session.game.launch_field())}/>
      if session.flown is some(flight) {
        <Route flight={flight} minute={sky.pose.minute} flag={session.game.flag()}/>
      }
      <Balloon at={sky.pose.place} height={sky.pose.height}/>
      <ScaleBar/>
    </svg>
    if session.game.flag() is some(flag) {
      <svg class="over-sky" viewBox={@frame} aria-hidden="true"><Flag at={point(flag)}/></svg>
    }
    <WindReport/>
  </div>
}

// Once the balloon is up, only the layer that it's riding is drawn in full.
fn is_faint(layer: Layer) -> Bool {
  if spotlight.picked is some(chosen) { return layer != chosen }
  session.game.stage is :flying | :landed and layer != sky.pose.layer
}

view Clouds(layer: Layer, wind: Vector) {
  <CloudLayer
    layer={layer}
    wind={wind}
    minutes={sky.minutes}
    is_faint={is_faint(layer)}
    has_trails={sky.is_still}
  />
}

view ScaleBar() {
  live kilometer = 1000.0 / drawing.meters_per_unit

  <g class="scale" transform="translate(20 {height - 18.0})">
    <path d="M 0 -6 V 0 H {@kilometer} V -6"/>
    <text class="map-label" x={@kilometer / 2.0} y="-7">"1 km"</text>
  </g>
}

// What the clouds show, for someone who can't see them.
view WindReport() {
  <ul id="winds" class="sr-only">
    if session.winds is some(winds) {
      for layer in session.game.level().layers() {
        <li>"{layer.title} drift {words.offset(winds.at(layer))} a minute."</li>
      }
    }
  </ul>
}
