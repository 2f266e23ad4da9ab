// Helpers for what fits on a screen.
import test_tabs { BoundingBox, BrowserTab, css }

// The room that a browser leaves for the page, on phones held upright and sideways, and a tablet.
pub const screens = [
  (320, 568), (360, 640), (360, 740), (375, 553), (375, 600), (375, 700), (390, 664), (390, 844),
  (412, 720), (430, 739), (568, 320), (667, 340), (844, 390), (932, 430), (768, 954),
]

// The parts are whole on the screen at once, and none lies over another.
pub fn expect_in_sight(tab: BrowserTab, parts: [Str], screen: (Int, Int)) {
  expect not tab.overflows_horizontally(css("html"))
  boxes = parts.map(part => tab.bounding_box(css(part)))
  for i, box in boxes {
    expect box.x >= 0.0 and box.x + box.width <= F64(screen.0)
    expect box.y >= 0.0 and box.y + box.height <= F64(screen.1)
    expect boxes[..i].all(other => not other.overlaps(box))
  }
}

pub fn is_inside(part: BoundingBox, frame: BoundingBox) -> Bool {
  frame.x <= part.x <= frame.x + frame.width - part.width
    and frame.y <= part.y <= frame.y + frame.height - part.height
}
