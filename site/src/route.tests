import test_tabs { BrowserTab, css }
import ./challenge { Challenge }
import ./drawing { Point }
import ./ground { Vector }
import ./player { is_near, numbers_in, open_debrief, open_game, place_of }

with test_tabs

// Each leg has a sign on its own line, and the signs' middles are more than this far apart. A sign
// is 24 wide, and the shape on it is 21.
fn expect_clear_signs(tab: BrowserTab, picture: Str, apart: F64) {
  signs = List.filled_by(tab.count(css("{picture} .track")), i => {
    place_of(tab, "{picture} .emblem:nth-child({i + 1})")
  })

  expect signs.size >= 3
  for i, sign in signs {
    expect signs[..i].all(other => not is_near(sign, other, within: apart))
    ends = numbers_in(tab.attribute(css("{picture} .track:nth-child({i + 1}) .line"), "d") else "")
    (from, to) = (Point { x: ends[0], y: ends[1] }, Point { x: ends[2], y: ends[3] })
    expect is_near(sign, from.mix(to, min((sign - from).length() / (to - from).length(), 1.0)))
  }
}

test "legs that cross at their middles both show their layer's shape" {
  tab = open_game("/?level=pilot&sky=77")
  tab.click("See the pilot's plan")
  for key in ["up", "enter"] { tab.press(key) }
  tab.click("Skip to the landing")
  expect_clear_signs(tab, ".map", 22.5)
}

// The most knotted track that the dealer makes only has room for 19.
test "no sign hides another, on any flight" (challenge: Challenge) {
  set_time_limit(5m)
  tab = open_debrief(challenge, List.filled(6, Vector {}))
  for number in 1..=6 {
    expect_clear_signs(tab, ".postcard:nth-child({number})", 19.0)
  }
}
