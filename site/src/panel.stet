// The panel beside the map, which says what to do next.
import ./round { flight_count }
import ./session
import ./strip { Strip }

pub view Panel() {
  <section class="panel">
    <div class="prompt" role="status">
      <p class="eyebrow">"Flight {session.game.number()} of {flight_count}"</p>
      <Watching/>
    </div>
    <Strip/>
    <StillSwitch/>
  </section>
}

view Watching() {
  <h2>"Watch the clouds"</h2>
  <p>
    "A balloon goes where its layer of wind goes. "
    <Pace/>
    " Pick a layer below to see it alone."
  </p>
}

view Pace() {
  if session.is_still {
    <strong>"Each dot behind a cloud is one minute of its drift."</strong>
  } else {
    <strong>"One second of drift is one minute of flight."</strong>
  }
}

view StillSwitch() {
  <label class="still">
    <input
      type="checkbox"
      role="switch"
      checked={session.is_still}
      on.change={session.toggle_still()}
    />
    "Hold the clouds still"
  </label>
}
