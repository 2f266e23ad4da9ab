import test_tabs { css }
import ./careers { launched, missed_by, wild_challenge, wild_flags }
import ./challenge { Challenge }
import ./ground { Vector }
import ./opening { open_saved }
import ./player { number_at, numbers_in }
import ./samples { places }

with test_tabs

test "each gauge's needle, bar and whisker stand at its figures" {
  // Missing the opposite way makes every gauge lean to its other side.
  sign = each(1, -1)
  errors = List.filled_by(6, i => Vector { x: 100 * i - 300, y: 400 - 150 * i }.times(sign))
  tab = open_saved(missed_by(Challenge { level: :pilot, seed: 2 }, errors))
  for row in 1..=4 {
    gauge = ".gauges li:nth-child({row})"
    figures = numbers_in(tab.texts(css("{gauge} .figure"))[0].replace("%", " "))
    [scale, needle, whisker] = [".gauge", ".needle", ".whisker"].map(
      part => tab.bounding_box(css("{gauge} {part}"))
    ) else panic("a part is missing")
    percent = scale.width / 200.0
    expect (needle.x + needle.width / 2.0).is_near(scale.x + figures[0] * percent, 1.0)
    lean = tab.bounding_box(css("{gauge} .lean"))
    expect lean.x.is_near(scale.x + min(figures[0], 100.0) * percent, 1.0)
    expect lean.width.is_near((figures[0] - 100.0).abs() * percent, 1.0)
    expect whisker.x.is_near(scale.x + (figures[0] - figures[1]) * percent, 1.0)
    expect whisker.width.is_near(2.0 * figures[1] * percent, 1.0)
  }
}

test "a needle stops at the end of its gauge" {
  flags = places([(3212, 5261), (1204, 5306), (1899, 2699), (5178, 3167), (6497, 431), (2691, 631)])
  tab = open_saved(launched(Challenge { level: :student, seed: 77 }, flags))
  expect number_at(tab, ".points") == 230.0
  expect tab.texts(css(".figure")).reversed() == ["0% ± 0", "100% ± 0", "210% ± 0"]
  (gauges, needles) = (tab.bounding_boxes(css(".gauge")), tab.bounding_boxes(css(".needle")))
  expect (needles[2].x + needles[2].width / 2.0).is_near(gauges[2].x, 1.0)
  expect (needles[0].x + needles[0].width / 2.0).is_near(gauges[0].x + gauges[0].width, 1.0)
}

test "the widest margins fit the narrowest phone" {
  tab = open_saved(launched(wild_challenge, wild_flags))
  tab.resize(320, 568)
  expect tab.has_text(css(".gauges"), "-1100% ± 10097")
  expect not tab.overflows_horizontally(css("html, .gauges"))
}
