import test_tabs { css }
import ./careers { missed_by }
import ./challenge { Challenge }
import ./ground { Vector }
import ./opening { open_saved }

with test_tabs

test "a picture reads one point in the singular" {
  // These are 2,575 m, 2,550 m and 2,576 m off, each toward the middle of the map.
  challenge = Challenge { level: :student, seed: 1 }
  flights = challenge.round().flights
  tab = open_saved(missed_by(challenge, List.filled_by(6, i => {
    meters = [2575, 2550, 2576, 0, 0, 0][i]
    Vector { x: if flights[i].landing().x < 4000 { meters } else { -meters } }
  })))

  expect tab.texts(css(".postcard strong"))[..4]
    == ["1 point", "2 points", "0 points", "100 points"]
}
