import ./samples { middle, square_round }

fn played(moves: [Move]) -> Game {
  var game = Game.resume(square_round(), [])
  for move in moves { game.play(move) }
  game
}

test "a flight scores only once it has landed" {
  // The first flight lands 800 m east and 1,200 m south, so this flag is 500 m off.
  flag = middle.plus(Vector { x: 500, y: 800 })
  var game = played([:show_plan, :plant(middle), :plant(flag), :launch])
  expect game.stage == :flying and game.flag() == flag and game.points() == 0
  game.play(:land)
  expect game.number() == 1 and game.points() == 84
  game.play(:go_on)
  expect game.number() == 2 and game.flag() is none and game.points() == 84
}

test "moves that aren't due do nothing" {
  expect played([:plant(middle), :launch, :land, :go_on]) == played([])
  expect played([:show_plan, :launch, :land, :go_on, :show_plan]) == played([:show_plan])
}

test "a flag that's dragged off the map stops at its edge" {
  expect played([:show_plan, :plant(Vector { x: -5, y: 9000 })]).flag() == Vector { x: 0, y: 6000 }
}

test "six flights finish a round" {
  var game = played([])
  for flight in square_round().flights {
    expect game.flight() == flight
    moves: List<Move> = [:show_plan, :plant(flight.landing()), :launch, :land, :go_on]
    for move in moves { game.play(move) }
  }

  expect game.stage == :finished and game.points() == 600
  expect Game.resume(game.round, game.flags) == game
}

test "a round can't be resumed from impossible flags" {
  expect Flags.of(List.filled(7, middle)) is none
  expect Flags.of([Vector { x: -1 }]) is none
  expect Game.resume(square_round(), [middle, middle]).number() == 3
}
