import test_tabs { css }
import ./opening { open_game }
import ./player { land_with_flag }
import ./screens { screens }

with test_tabs

test "on a phone, the rings' labels don't touch when the last leg runs west" {
  tab = open_game("/?level=pilot&sky=78")
  land_with_flag(tab, Point { x: 400.0, y: 300.0 })
  tab.resize(375, 600)
  expect tab.texts(css(".target text")) == ["75 points", "50 points"]
  labels = tab.bounding_boxes(css(".target text"))
  expect not labels[0].overlaps(labels[1])
}

// Between them, these rounds' last legs point every way.
test "the rings' labels never touch, on any screen" {
  set_time_limit(5m)
  tab = open_game("/?level=student&sky={each(1..=8)}")
  var pairs = 0
  for _ in 0..6 {
    tab.resize(1280, 800)
    land_with_flag(tab, Point { x: 400.0, y: 300.0 })
    if tab.count(css(".target text")) == 2 {
      pairs += 1
      for (width, height) in screens {
        tab.resize(width, height)
        labels = tab.bounding_boxes(css(".target text"))
        expect not labels[0].overlaps(labels[1])
      }
    }

    tab.click(css("#advance"))
  }

  expect pairs > 0
}
