// The panel beside the map, which says what to do next.
import ./round { flight_count }
import ./session
import ./strip { Strip }
import ./words

pub view Panel() {
  <section class="panel">
    <div class="prompt" role="status">
      <p class="eyebrow">"Flight {session.game.number()} of {flight_count}"</p>
      match session.game.stage {
        :watching => <Watching/>
        else => <Planning/>
      }
    </div>
    <Strip/>
    if session.game.stage == :watching {
      <button class="primary next" on.click={session.show_plan()}>"See the pilot's plan"</button>
    }
    <StillSwitch/>
  </section>
}

view Watching() {
  <h2>"Watch the clouds"</h2>
  <p>
    "A balloon steers only by choosing a layer of wind to ride. Learn each layer's way and speed. "
    <Pace/>
  </p>
}

view Planning() {
  <h2>"Where will it come down?"</h2>
  <p>
    "Add up the drifts in your head, and plant your flag with a click, a tap or the arrow keys. "
    <Pace/>
  </p>
  if session.game.draft is some(flag) {
    <p class="sr-only">
      "Your flag is {words.offset(flag.minus(session.flight.launch))} of the launch."
    </p>
  }
}

view Pace() {
  if session.is_still {
    <strong>"Each dot behind a cloud is one minute of its drift."</strong>
  } else {
    <strong>"One second of drift is one minute of flight."</strong>
  }
}

view StillSwitch() {
  <label class="still">
    <input
      type="checkbox"
      role="switch"
      checked={session.is_still}
      on.change={session.toggle_still()}
    />
    "Hold the clouds still"
  </label>
}
