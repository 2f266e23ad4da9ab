// What the page knows while it's open: the game, and the clock that the sky runs on.
import router
import widgets/toasts
import ./challenge { Challenge }
import ./dealer { most_seeds }
import ./game { Game }
import ./ground { Vector }
import ./layers { Layer }
import ./round { Level }
import ./saves
import ./timeline
import ./weights

pub var challenge = linked_challenge() else saves.progress.challenge else fresh_challenge(:student)
pub var game = saves.progress.game_for(@challenge)

// How many minutes the clouds have drifted. While the player watches, each takes one second.
pub var sky_minutes = 0.0
pub var is_still = Window.matches_media("(prefers-reduced-motion: reduce)")

// The layer that the player has picked to look at alone.
pub var spotlight: Layer? = none

// How long the balloon has been in the air, in real seconds.
var airborne_seconds = 0.0

pub live winds = @game.winds()
pub live flown = @game.flown()

pub live pose = match @flown {
  none => timeline.at_launch(@game.launch_field())
  some(flight) if @game.stage == :flying => timeline.pose_after(flight, @airborne_seconds)
  some(flight) => timeline.at_landing(flight)
}

// What the flag suggests about the player's weights, once the balloon has landed.
pub live hunch = if @game.stage == :landed
    and @flown is some(flight)
    and @game.flag() is some(flag) {
  some(weights.from_one_flag(flight, @game.level().layers(), flag))
} else {
  none
}

// What all six flags say about them, once the last balloon has landed.
pub live readings = @game.flown_round().map(round => weights.from_round(round, @game.flags))

// At the hardest level, the clouds are gone while the flag is being planted.
pub live is_sky_hidden = @winds is none

fn linked_challenge() -> Challenge? {
  Challenge.parse(try router.query("level"), try router.query("sky"), router.query("drill"))
}

fn fresh_challenge(level: Level, drill: Layer? = none) -> Challenge {
  Challenge { level, seed: 1 + Random.below(most_seeds), drill }
}

pub fn start(level: Level, drill: Layer? = none) { take_up(fresh_challenge(level, drill)) }

// Goes to this round, from where it was left.
pub fn take_up(round: Challenge) {
  @challenge = round
  @game = saves.progress.game_for(@challenge)
  @spotlight = none

  // This adds no flag, but makes it her latest round, which is the one that a reload opens.
  _ = saves.add_flags(@challenge, @game.flags)

  // A friend's link would otherwise bring its round back at the next reload.
  router.replace("/")
  Window.focus("advance")
  Window.scroll_into_view("sky")
}

task follow_save {
  restart on saves.progress.flags_for(@challenge), saves.progress.plans_seen_for(@challenge)

  follow_other_tabs()
}

fn follow_other_tabs() {
  if @game.catch_up(saves.progress.flags_for(@challenge)) {
    @spotlight = none
    toasts.show("That flight was launched in another tab, so its flag stands.")
  }

  @game.recall(saves.progress.plans_seen_for(@challenge))
}

// Does what the main button says.
pub fn advance() {
  match @game.stage {
    :watching => show_plan()
    :planning => launch()
    :flying => land()
    :landed | :finished => go_on()
  }
}

fn show_plan() {
  @game.play(:show_plan)

  // A reload or another tab would otherwise bring an Ace's clouds back.
  if @game.level().is_from_memory { saves.note_plan(@challenge, @game.number()) }
  @spotlight = none
  Window.focus("sky")
}

pub fn launch() {
  var next = @game
  flag = next.draft else return

  // This tab may have slept through another's launch. `next` stays the game as the player saw it.
  saves.read_flags_again()
  follow_other_tabs()

  // The flag is saved before the flight is seen, so a reload can't take it back.
  flags = next.flags + [flag]
  kept = saves.add_flags(@challenge, flags)
  is_overtaken = kept.size > flags.size or (kept.size == flags.size and kept.last() != flag)
  if is_overtaken {
    follow_other_tabs()
  } else {
    next.play(:launch)
    @game = next
  }

  @spotlight = none
  @airborne_seconds = 0.0
  Window.focus("advance")
  Window.scroll_into_view("sky")
}

fn land() { @game.play(:land) }

fn go_on() {
  @game.play(:go_on)
  follow_other_tabs()
  @spotlight = none
  Window.scroll_into_view("sky")
}

pub fn plant(place: Vector) { @game.play(:plant(place)) }

pub fn toggle_still() { @is_still = not @is_still }

pub fn toggle_spotlight(layer: Layer) {
  @spotlight = if @spotlight == layer { none } else { layer }
}

task drift {
  run while not @is_still and @game.stage is :watching | :planning | :landed

  await each_frame(seconds => @sky_minutes += seconds)
}

// The sky keeps the flight's clock, so the balloon is seen to travel with the clouds of its layer.
task fly {
  run while @game.stage == :flying

  flight = @flown else return
  await each_frame(seconds => {
    minute_before = @pose.minute
    @airborne_seconds += seconds
    if not @is_still { @sky_minutes += @pose.minute - minute_before }
    if @airborne_seconds >= timeline.duration(flight) { land() }
  })
}

// Calls `step` at every frame, with the seconds since the last one.
fn each_frame(step: fn(F64)) {
  var last_frame = await Window.next_frame()
  loop {
    now = await Window.next_frame()

    // A hidden tab gets no frames, so a long gap counts as a short one.
    step(min(now - last_frame, 250.0) / 1000.0)
    last_frame = now
  }
}
