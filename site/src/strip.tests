import test_tabs { becomes_true, css }
import ./dealer
import ./opening { open_game }
import ./player { read_plan }

with test_tabs

test "the strip shows the plan only when it's asked for, with every leg in order" {
  tab = open_game()
  expect read_plan(tab).is_empty()
  tab.click("See the pilot's plan")
  legs = dealer.deal(:student, 1).flights[0].legs
  expect read_plan(tab) == legs.map(leg => (Text(leg.layer.name), F64(leg.minutes)))
  expect tab.has_text(css(".caption"), ": {legs.sum(leg => leg.minutes)} in all.")
}

test "each leg lies in its layer's lane, end to end with the last, and as wide as its minutes" {
  tab = open_game()
  tab.click("See the pilot's plan")
  track = tab.bounding_box(css(".track"))
  boxes = tab.bounding_boxes(css(".leg"))
  var left = track.x
  for i, leg in dealer.deal(:student, 1).flights[0].legs {
    (box, lane) = (boxes[i], tab.bounding_box(leg.layer.title))
    expect (box.y + box.height / 2.0).is_near(lane.y + lane.height / 2.0, 1.0)
    expect box.x.is_near(left, 1.0)
      and box.width.is_near(track.width * F64(leg.minutes) / 26.0, 1.0)
    left += box.width
  }
}

test "the little balloon on the strip reaches the end of a leg as the real one does" {
  tab = open_game()
  tab.click("See the pilot's plan")
  tab.press("up")
  tab.click("Launch")
  expect becomes_true(10s, () => tab.count(css(".route .sign")) == 1)
  (leg, balloon) = (tab.bounding_boxes(css(".leg"))[0], tab.bounding_box(css(".little-balloon")))
  expect (balloon.x + balloon.width / 2.0).is_near(leg.x + leg.width, 1.0)
}
