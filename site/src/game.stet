// A round in play. Each move is ignored unless it's due, so a stray or repeated one does no harm.
import ./flight { Flight }
import ./ground { Vector, map_height, map_width }
import ./round { Round, flight_count }
import ./score { Outcome }

// A flight goes through the first four of these, and the round ends with the last.
pub type Stage = watching | planning | flying | landed | finished

pub type Flags = List<Vector> where it.size <= flight_count and it.all(flag => flag.is_on_map())

// `flags` has one for each flight that's been launched, and `draft` is the one still being placed.
pub type Game {
  pub readonly round: Round,
  pub readonly stage: Stage,
  pub readonly flags: List<Vector>,
  pub readonly draft: Vector? = none,
}
  claim every flag in @flags { flag.is_on_map() }
  claim if @draft is some(flag) { @stage == :planning and flag.is_on_map() }
  claim match @stage {
    :watching | :planning => @flags.size < flight_count
    :flying | :landed => 1 <= @flags.size <= flight_count
    :finished => @flags.size == flight_count
  }
  // Once a balloon is launched, nothing moves its flag or changes its flight.
  claim every method { @round == old @round and @flags.starts_with(old @flags) }

pub fn Game.new(round: Round) -> Game { Game { round, stage: :watching, flags: [] } }

// Picks up a round after the flights that these flags were planted for.
pub fn Game.resume(take round: Round, flags: Flags) -> Game {
  claim result.round == round and result.flags == flags
  claim result.stage == if flags.size == flight_count { :finished } else { :watching }

  Game { round, stage: if flags.size == flight_count { :finished } else { :watching }, flags }
}

// Which flight is on the map, counting from 1.
pub fn Game.number(self) -> Int {
  claim 1 <= result <= flight_count

  if @stage is :watching | :planning { @flags.size + 1 } else { @flags.size }
}

pub fn Game.flight(self) -> Flight { @round.flights[@number() - 1] }

// The flag that stands on the map.
pub fn Game.flag(self) -> Vector? {
  if @stage is :watching | :planning { @draft } else { @flags.last() }
}

// A flight that's still in the air has no outcome, so the score can't give its ending away.
pub fn Game.outcomes(self) -> List<Outcome> {
  landed = if @stage == :flying { @flags.size - 1 } else { @flags.size }
  List.filled_by(landed, i => Outcome { number: i + 1, flight: @round.flights[i], flag: @flags[i] })
}

pub fn Game.points(self) -> Int { @outcomes().sum(outcome => outcome.points()) }

pub type Move = show_plan | plant(Vector) | launch | land | go_on

pub fn Game.play(edit self, move: Move) {
  // No balloon flies without a flag, and that's the one which the player saw on the map.
  claim if move == :launch and old @draft is some(flag) {
    @stage == :flying and @flags == old @flags + [flag]
  } else {
    @flags == old @flags and (@stage != :flying or old @stage == :flying)
  }

  claim if move is :plant(place) and old @stage == :planning and place.is_on_map() {
    @draft == place
  }

  match (@stage, move) {
    (:watching, :show_plan) => @stage = :planning
    (:planning, :plant(place)) => @draft = nearest_on_map(place)
    (:planning, :launch) => if @draft.take() is some(flag) {
      @flags.push(flag)
      @stage = :flying
    }
    (:flying, :land) => @stage = :landed
    (:landed, :go_on) => @stage = if @flags.size == flight_count { :finished } else { :watching }
    else => {}
  }
}

// Skips the flights that have been launched in another tab, whose flags these are. It returns
// false if there are none, or if this tab is still showing a flight of its own.
pub fn Game.catch_up(edit self, flags: Flags) -> Bool {
  claim result
    == (old @stage is :watching | :planning
      and flags.starts_with(old @flags)
      and flags != old @flags)
  claim if result { @flags == flags and @stage is :watching | :finished } else { self == old self }

  is_behind = flags.size > @flags.size and flags.starts_with(@flags)
  if not is_behind or @stage is not :watching | :planning { return false }
  self = Game.resume(@round, flags)
  true
}

fn nearest_on_map(place: Vector) -> Vector {
  Vector { x: place.x.clamp(0, map_width), y: place.y.clamp(0, map_height) }
}
