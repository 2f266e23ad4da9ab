import test_tabs { css }
import ./drawing { Point }
import ./player { land_with_flag, open_game }

with test_tabs

test "on a phone, the rings' labels don't touch when the last leg runs west" {
  tab = open_game("/?level=pilot&sky=78")
  land_with_flag(tab, Point { x: 400.0, y: 300.0 })
  tab.resize(375, 600)
  expect tab.texts(css(".target text")) == ["75 points", "50 points"]
  labels = tab.bounding_boxes(css(".target text"))
  expect not labels[0].overlaps(labels[1])
}
