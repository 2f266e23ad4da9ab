import ./samples { square_flight, square_flights, square_round }

test "flights that keep the layers apart make a round" {
  expect square_round().flights.size == 6
  expect Round.of(:student, square_flights([[2, 4, 6], [8, 2, 4], [6, 8, 2]])) is not none
}

test "a round is refused if two layers always push the same way" {
  flights =
    square_round().flights.map(flight => square_flight(1, flight.legs.map(leg => leg.minutes)))
  expect Layer.all.all(layer => variety.has_long_and_short_stays(flights, layer))
  expect Round.of(:pilot, flights) is none
}

test "a round is refused if a layer always gets about the same time" {
  expect Round.of(:pilot, square_flights([[2, 4, 6, 5], [8, 2, 4, 8], [6, 8, 2, 6]])) is none
  expect Round.of(:pilot, square_flights([[2, 4, 6, 4], [8, 2, 4, 8], [6, 8, 2, 6]])) is not none
}

test "a round has six flights, through just the layers of its level" {
  flights = square_round().flights
  expect Round.of(:pilot, flights[..4]) is none
  expect Round.of(:student, flights) is none
  expect Round.of(:pilot, square_flights([[2, 4, 6], [8, 2, 4], [6, 8, 2]])) is none
}

test "a drill is refused unless its layer has more minutes than any other, in every flight" {
  flights = square_flights([[9, 2, 7, 6], [8, 7, 2, 2], [5, 3, 4, 4]])
  expect Round.of(:pilot, flights, :puffs) is not none and Round.of(:pilot, flights, :rolls) is none
  tied = square_flights([[9, 2, 7, 6], [8, 7, 2, 2], [5, 3, 5, 4]])
  expect Round.of(:pilot, tied) is not none and Round.of(:pilot, tied, :puffs) is none
}
