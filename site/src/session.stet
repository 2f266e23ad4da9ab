// The round that's being played, and the player's moves in it.
import router
import widgets/toasts
import ./challenge { Challenge }
import ./dealer { most_seeds }
import ./focus
import ./game { Game, Move }
import ./ground { Vector }
import ./layers { Layer }
import ./round { Level }
import ./saves
import ./spotlight
import ./weights

pub var challenge = linked_challenge() else saves.progress.challenge else fresh_challenge(:student)
pub var game = saves.progress.game_for(@challenge)

pub live winds = @game.winds()
pub live flown = @game.flown()

// What the flag suggests about the player's weights, once the balloon has landed.
pub live hunch = if @game.stage == :landed
    and @flown is some(flight)
    and @game.flag() is some(flag) {
  some(weights.from_one_flag(flight, @game.level().layers(), flag))
} else {
  none
}

// What all six flags say about them, once the last balloon has landed.
pub live readings = @game.flown_round().map(round => weights.from_round(round, @game.flags))

// At the hardest level, the clouds are gone while the flag is being planted.
pub live is_sky_hidden = @winds is none

fn linked_challenge() -> Challenge? {
  Challenge.parse(try router.query("level"), try router.query("sky"), router.query("drill"))
}

fn fresh_challenge(level: Level, drill: Layer? = none) -> Challenge {
  Challenge { level, seed: 1 + Random.below(most_seeds), drill }
}

// Puts something new before her, which she first sees with every layer showing.
fn cut_to(take next: Game) {
  @game = next
  spotlight.clear()
}

fn game_after(move: Move) -> Game {
  var next = @game
  next.play(move)
  next
}

pub fn start(level: Level, drill: Layer? = none) { take_up(fresh_challenge(level, drill)) }

// Goes to this round, from where it was left.
pub fn take_up(challenge: Challenge) {
  @challenge = challenge
  cut_to(saves.progress.game_for(@challenge))

  // This adds no flag, but makes it her latest round, which is the one that a reload opens.
  _ = saves.add_flags(@challenge, @game.flags)

  // A friend's link would otherwise bring its round back at the next reload.
  router.replace("/")

  // The focus moves as it does for a new round, even if this one goes on at a later stage.
  focus.move_for(:watching)
  focus.scroll_to_map()
}

// Another tab may launch this flight, or show its plan.
task follow_save {
  restart on saves.progress.flags_for(@challenge), saves.progress.plans_seen_for(@challenge)

  follow_other_tabs()
}

fn follow_other_tabs() {
  var next = @game
  if next.catch_up(saves.progress.flags_for(@challenge)) {
    cut_to(next)
    toasts.show("That flight was launched in another tab, so its flag stands.")
  }

  @game.recall(saves.progress.plans_seen_for(@challenge))
}

// Does what the main button says.
pub fn advance() {
  match @game.stage {
    :watching => show_plan()
    :planning => launch()
    :flying => land()
    :landed | :finished => go_on()
  }
}

fn show_plan() {
  cut_to(game_after(:show_plan))

  // A reload or another tab would otherwise bring an Ace's clouds back.
  if @game.level().is_from_memory { saves.note_plan(@challenge, @game.number()) }
  focus.move_for(:planning)
}

pub fn plant(place: Vector) { @game.play(:plant(place)) }

pub fn launch() {
  var next = @game
  flag = next.draft else return

  // This tab may have slept through another's launch. `next` stays the game as the player saw it.
  saves.read_flags_again()
  follow_other_tabs()

  // The flag is saved before the flight is seen, so a reload can't take it back.
  flags = next.flags + [flag]
  kept = saves.add_flags(@challenge, flags)
  is_overtaken = kept.size > flags.size or (kept.size == flags.size and kept.last() != flag)
  if is_overtaken {
    follow_other_tabs()
  } else {
    next.play(:launch)
    cut_to(next)
  }

  focus.move_for(:flying)
  focus.scroll_to_map()
}

pub fn land() { @game.play(:land) }

fn go_on() {
  cut_to(game_after(:go_on))
  follow_other_tabs()
  focus.scroll_to_map()
}
