// What the page knows while it's open: the game, and the clock that the sky runs on.
import ./dealer { Seed, deal }
import ./game { Game }
import ./ground { Vector }
import ./layers { Layer }

pub var seed: Seed = 1
pub var game = Game(deal(:student, 1))

// How many minutes the clouds have drifted. While the player watches, each takes one second.
pub var sky_minutes = 0.0
pub var is_still = Window.matches_media("(prefers-reduced-motion: reduce)")

// The layer that the player has picked to look at alone.
pub var spotlight: Layer? = none

pub live flight = @game.flight()

pub fn show_plan() {
  @game.play(:show_plan)
  @spotlight = none
  Window.focus("sky")
}

pub fn plant(place: Vector) { @game.play(:plant(place)) }

pub fn toggle_still() { @is_still = not @is_still }

pub fn toggle_spotlight(layer: Layer) {
  @spotlight = if @spotlight == layer { none } else { layer }
}

task drift {
  run while not @is_still

  await each_frame(seconds => @sky_minutes += seconds)
}

// Calls `step` at every frame, with the seconds since the last one.
fn each_frame(step: fn(F64)) {
  var last_frame = await Window.next_frame()
  loop {
    now = await Window.next_frame()

    // A hidden tab gets no frames, so a long gap counts as a short one.
    step(min(now - last_frame, 250.0) / 1000.0)
    last_frame = now
  }
}
