import test_tabs { BrowserTab, css }
import ./challenge { Challenge }
import ./ground { Vector }
import ./player { is_near, open_debrief, open_game, place_of }

with test_tabs

// A sign's disc has a radius of 12, and the shape on it reaches 10.5 from its middle.
const clear_distance = 22.5

// Each leg has a sign, and no sign lies over another's shape.
fn expect_clear_signs(tab: BrowserTab, picture: Str) {
  signs = List.filled_by(tab.count(css("{picture} .track")), i => {
    place_of(tab, "{picture} .track:nth-child({i + 1}) .emblem")
  })

  expect signs.size >= 3
  for i, sign in signs {
    expect signs[..i].all(other => not is_near(sign, other, within: clear_distance))
  }
}

test "legs that cross at their middles both show their layer's shape" {
  tab = open_game("/?level=pilot&sky=77")
  tab.click("See the pilot's plan")
  for key in ["up", "enter"] { tab.press(key) }
  tab.click("Skip to the landing")
  expect_clear_signs(tab, ".map")
}

test "no sign hides another, on any flight" (challenge: Challenge) {
  set_time_limit(2m)
  tab = open_debrief(challenge, List.filled(6, Vector {}))
  for number in 1..=6 { expect_clear_signs(tab, ".postcard:nth-child({number})") }
}
