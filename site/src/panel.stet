// The panel beside the map, which says what to do next.
import ./gauges { Gauges }
import ./round { flight_count }
import ./score
import ./session
import ./sky
import ./strip { Strip }
import ./verdicts { Reading }
import ./words

pub view Panel() {
  <section class="panel">
    <div class="prompt" role="status">
      <p class="eyebrow">
        <span>"Flight {session.game.number()} of {flight_count}"</span>
        " · {session.challenge.title()}"
      </p>
      match session.game.stage {
        :watching => <Watching/>
        :planning => <Planning/>
        :flying => <Flying/>
        else => <Landed/>
      }
    </div>
    <Strip/>
    if session.hunch is some(readings) { <Hunch readings={readings}/> }
    <MainButton/>
    <StillSwitch/>
  </section>
}

view Watching() {
  <h2>"Watch the clouds"</h2>
  <p>
    if session.game.level().is_from_memory {
      <span class="lesson">"Learn each layer's way and speed by heart. "</span>
      "The clouds vanish when you see the plan. "
    } else {
      <span class="lesson">"A balloon steers only by choosing a layer of wind to ride. "</span>
      "Learn each layer's way and speed. "
    }
    <Pace/>
  </p>
}

view Planning() {
  <h2>"Where will it come down?"</h2>
  <p>
    "Add up the drifts in your head"
    <span class="lesson">", and plant your flag with a click, a tap or the arrow keys"</span>
    ". "
    <Pace/>
  </p>
  if session.game.draft is some(flag) {
    <p class="sr-only">
      "Your flag is {words.offset(flag.minus(session.game.launch_field()))} of the launch."
    </p>
  }
}

view Flying() {
  <h2>
    if sky.pose.layer is some(layer) { "Riding the {layer.name}" } else { "Coming down" }
  </h2>
  <p>
    <span class="lesson">"The balloon keeps pace with the clouds at its own height. "</span>
    "Each dot on its track is one minute."
  </p>
}

view Landed() {
  outcome = session.game.outcomes().last() else return

  <div class="headline">
    <h2>{score.praise(outcome.points())}</h2>
    <p class="points">{outcome.points().with_noun("point", "points")}</p>
  </div>
  <p>
    "Your flag was "
    <strong class="miss">{words.distance(outcome.miss().length())}</strong>
    " from the balloon."
  </p>
}

view Hunch(readings: [Reading]) {
  <div class="hunch">
    <h3>"The weight that you gave each layer"</h3>
    <Gauges readings={readings}/>
    <p>
      "These weights give the dashed route to your flag. Others would too, so this is a hunch until all six flags are in."
    </p>
  </div>
}

view MainButton() {
  live game = session.game
  live needs_flag = @game.stage == :planning and @game.draft is none

  // Each stage's button is in the same place, so a double click would skip a stage.
  <button
    id="advance"
    class="next"
    class.primary={@game.stage != :flying}
    disabled={@needs_flag}
    on.click={if event.click_count <= 1 { session.advance() }}
  >
    match @game.stage {
      :watching => "See the pilot's plan"
      :planning => if @needs_flag { "Plant your flag on the map" } else { "Launch" }
      :flying => "Skip to the landing"
      :landed | :finished => if @game.number() < flight_count {
        "Next flight"
      } else {
        "See the debrief"
      }
    }
  </button>
}

view Pace() {
  if session.is_sky_hidden {
    <strong>"The sky has cleared, so go by memory."</strong>
  } else if sky.is_still {
    <strong>"Each dot behind a cloud is one minute of its drift."</strong>
  } else {
    <strong>"One second of drift is one minute of flight."</strong>
  }
}

view StillSwitch() {
  <label class="still">
    <input type="checkbox" role="switch" checked={sky.is_still} on.change={sky.toggle_still()}/>
    "Hold the clouds still"
  </label>
}
