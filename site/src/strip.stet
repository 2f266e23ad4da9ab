// The strip, which has a lane for each layer, with the highest on top.
import ./clouds { Glyph }
import ./dealer { longest_flight_minutes }
import ./flight { Leg, total_minutes }
import ./layers { Layer }
import ./markers { BalloonShape }
import ./session
import ./sky
import ./spotlight
import ./words

pub view Strip() {
  live plan = session.game.plan()

  <div class="strip">
    <div class="lanes" role="group" aria-label="Look at one layer alone">
      for layer in session.game.level().layers().reversed() { <Lane layer={layer}/> }
    </div>
    <div class="track">
      if @plan is some(legs) {
        <Plan legs={legs}/>
        if session.game.stage == :flying { <LittleBalloon/> }
      } else {
        <p class="sealed">"The plan will appear here."</p>
      }
    </div>
    <p class="caption">
      if @plan is some(legs) {
        "Minutes in each layer, from left to right: {total_minutes(legs)} in all."
      } else {
        "Pick a layer to see it alone."
      }
    </p>
  </div>
}

view Lane(layer: Layer) {
  <button
    class="lane plain"
    aria-label={layer.title}
    disabled={session.is_sky_hidden}
    aria-pressed={spotlight.picked == layer}
    on.click={spotlight.toggle(layer)}
  >
    <Glyph layer={layer}/>
    <span>{layer.title} <small>{words.distance(layer.meters_up)}</small></span>
  </button>
}

// Every flight's strip has the same scale, so a minute is always the same width.
fn percent_along(minutes: F64) -> F64 { 100.0 * minutes / F64(longest_flight_minutes) }

// How far above the bottom of the strip a lane's middle is. The ground is at 0, and the puffs at 1.
fn percent_up(height: F64) -> F64 {
  100.0 * max(height - 0.5, 0.0) / F64(session.game.level().height_count)
}

view Plan(legs: [Leg]) {
  <svg class="profile" viewBox="0 0 100 100" preserveAspectRatio="none" aria-hidden="true">
    <path d={profile(legs)}/>
  </svg>
  <ol aria-label="The pilot's plan">
    for i, leg in legs key i {
      <li
        class="leg"
        style.left="{percent_along(F64(total_minutes(legs[..i])))}%"
        style.width="{percent_along(F64(leg.minutes))}%"
        style.bottom="{percent_up(leg.layer.height())}%"
        style.background-color={leg.layer.color}
      >
        "{leg.minutes}"
        <span class="sr-only">" minutes in the {leg.layer.name}"</span>
      </li>
    }
  </ol>
}

// The line of the climbs and descents, from the ground and back to it.
fn profile(legs: [Leg]) -> Text {
  var path = "M 0 100"
  for leg in legs {
    path.add(" V {100.0 - percent_up(leg.layer.height())} h {percent_along(F64(leg.minutes))}")
  }

  path + " V 100"
}

// This rides along the plan as the real one flies it.
view LittleBalloon() {
  <svg
    class="little-balloon"
    viewBox="-22 -60 44 62"
    aria-hidden="true"
    style.left="{percent_along(sky.pose.minute)}%"
    style.bottom="{percent_up(sky.pose.height)}%"
  >
    <BalloonShape/>
  </svg>
}
