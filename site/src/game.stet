// A round in play. Each move is ignored unless it's due, so a stray or repeated one does no harm.
import ./flight { Flight, Leg, Winds }
import ./ground { Vector, map_height, map_width }
import ./round { Level, Round, flight_count }
import ./score { Outcome }

// A flight goes through the first four of these, and the round ends with the last.
pub type Stage = watching | planning | flying | landed | finished

pub type Flags = List<Vector> where it.size <= flight_count and it.all(flag => flag.is_on_map())

// `flags` has one for each flight that's been launched, and `draft` is the one still being placed.
// The round is private, so the page knows only as much of a flight as the methods below give out.
pub type Game {
  round: Round,
  pub readonly stage: Stage,
  pub readonly flags: List<Vector>,
  pub readonly draft: Vector? = none,
}
  claim every flag in @flags { flag.is_on_map() }
  claim if @draft is some(flag) { @stage == :planning and flag.is_on_map() }
  claim match @stage {
    :watching | :planning => @flags.size < flight_count
    :flying | :landed => 1 <= @flags.size <= flight_count
    :finished => @flags.size == flight_count
  }
  // Once a balloon is launched, nothing moves its flag or changes its flight.
  claim every method { @round == old @round and @flags.starts_with(old @flags) }
  // There's no going back to the clouds once the plan has been seen, until that flight is launched.
  claim every method {
    if old @stage == :planning { @stage == :planning or @flags.size > old @flags.size }
  }

// Picks up a round after the flights that these flags were planted for.
pub fn Game.resume(take round: Round, flags: Flags) -> Game {
  claim result.round == round and result.flags == flags
  claim result.stage == if flags.size == flight_count { :finished } else { :watching }

  Game { round, stage: if flags.size == flight_count { :finished } else { :watching }, flags }
}

// Which flight is on the map, counting from 1.
pub fn Game.number(self) -> Int {
  claim 1 <= result <= flight_count
  claim (result > @flags.size) == (@stage is :watching | :planning)
  claim @flags.size <= result <= @flags.size + 1

  if @stage is :watching | :planning { @flags.size + 1 } else { @flags.size }
}

// This is for other modules' claims. No code can call it.
pub spec fn Game.dealt_round(self) -> Round { @round }

fn Game.flight(self) -> Flight {
  claim result == @round.flights[@number() - 1]

  @round.flights[@number() - 1]
}

pub fn Game.level(self) -> Level { @round.level }

// This is given out at every stage, so it mustn't be any later point of the flight.
pub fn Game.launch_field(self) -> Vector {
  claim result == @round.flights[@number() - 1].waypoint(0)

  @flight().launch
}

// An Ace has to plant her flag from memory.
pub fn Game.winds(self) -> Winds? {
  claim result == if @round.level == :ace and @stage == :planning { none } else { @flight().winds }

  if @round.level.is_from_memory and @stage == :planning { return none }
  @flight().winds
}

pub fn Game.plan(self) -> List<Leg>? {
  claim result == if @stage == :watching { none } else { @flight().legs }

  if @stage == :watching { return none }
  @flight().legs
}

// The whole flight, which gives away its landing, and so has to wait until its flag is launched.
pub fn Game.flown(self) -> Flight? {
  claim result == if @number() <= @flags.size { @flight() } else { none }

  if @stage is :watching | :planning { return none }
  @flight()
}

// The whole round, once its last balloon has landed.
pub fn Game.flown_round(self) -> Round? {
  claim result == if @flags.size == flight_count and @stage != :flying { @round } else { none }

  if @outcomes().size < flight_count { return none }
  @round
}

// Until her flag is launched, an Ace is never given both halves of the sum, or its answer.
pub proof fn an_ace_goes_by_memory(game: Game) {
  require game.level() == :ace and game.flags.size < game.number()
  claim game.winds() is none or game.plan() is none
  claim game.flown() is none and game.flown_round() is none
  claim every outcome in game.outcomes() { outcome.number < game.number() }
}

// The flag that stands on the map.
pub fn Game.flag(self) -> Vector? {
  claim result == if @number() <= @flags.size { @flags[@number() - 1] } else { @draft }

  if @stage is :watching | :planning { @draft } else { @flags.last() }
}

// A flight that's still in the air has no outcome, so the score can't give its ending away.
pub fn Game.outcomes(self) -> List<Outcome> {
  claim result.size == @flags.size - if @stage == :flying { 1 } else { 0 }
  claim every i, outcome in result {
    outcome.number == i + 1 and outcome.flight == @round.flights[i] and outcome.flag == @flags[i]
  }

  landed = if @stage == :flying { @flags.size - 1 } else { @flags.size }
  List.filled_by(landed, i => Outcome { number: i + 1, flight: @round.flights[i], flag: @flags[i] })
}

pub fn Game.points(self) -> Int { @outcomes().sum(outcome => outcome.points()) }

pub type Move = show_plan | plant(Vector) | launch | land | go_on

pub fn Game.play(edit self, move: Move) {
  // No balloon flies without a flag, and that's the one which the player saw on the map.
  claim if move == :launch and old @draft is some(flag) {
    @stage == :flying and @flags == old @flags + [flag]
  } else {
    @flags == old @flags and (@stage != :flying or old @stage == :flying)
  }

  claim if move is :plant(place) and old @stage == :planning and place.is_on_map() {
    @draft == place
  }

  // A move that's due is never ignored, and no other changes the stage.
  claim @stage == match (old @stage, move) {
    (:watching, :show_plan) => :planning
    (:planning, :launch) if old @draft is not none => :flying
    (:flying, :land) => :landed
    (:landed, :go_on) => if @flags.size == 6 { :finished } else { :watching }
    else => old @stage
  }

  // Only the player moves her flag.
  claim if move is not :plant(_) | :launch { @draft == old @draft }

  match (@stage, move) {
    (:watching, :show_plan) => @stage = :planning
    (:planning, :plant(place)) => @draft = nearest_on_map(place)
    (:planning, :launch) => if @draft.take() is some(flag) {
      @flags.push(flag)
      @stage = :flying
    }
    (:flying, :land) => @stage = :landed
    (:landed, :go_on) => @stage = if @flags.size == flight_count { :finished } else { :watching }
    else => {}
  }
}

// Skips the flights that have been launched in another tab, whose flags these are. It returns
// false if there are none, or if this tab is still showing a flight of its own. This tab's earlier
// flags may differ from those, if two tabs saved at once, and it keeps its own.
pub fn Game.catch_up(edit self, flags: Flags) -> Bool {
  claim result == (old @stage is :watching | :planning and flags.size > old @flags.size)
  claim if result {
    @flags == old @flags + flags[old @flags.size..] and @stage is :watching | :finished
  } else {
    self == old self
  }

  if flags.size <= @flags.size or @stage is not :watching | :planning { return false }
  self = Game.resume(@round, @flags + flags[@flags.size..])
  true
}

// Goes on to this flight's plan, if it has been seen in another tab or before a reload.
pub fn Game.recall(edit self, plans_seen: Int) {
  claim if old @stage == :watching and @number() <= plans_seen {
    @stage == :planning and @flags == old @flags and @draft is none
  } else {
    self == old self
  }

  if @number() <= plans_seen { @play(:show_plan) }
}

fn nearest_on_map(place: Vector) -> Vector {
  Vector { x: place.x.clamp(0, map_width), y: place.y.clamp(0, map_height) }
}
