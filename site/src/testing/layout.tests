// Windows for a page test to try, and checks on where things lie in them.
import test_tabs { BoundingBox, BrowserTab, css }
import ../draw/camera { Camera }
import ../draw/mark_tag { MarkTag }
import ../rules/vector { Vector, at }

// Small phones either way up, a large one on its side, and a laptop.
pub const usual_windows: List<(Int, Int)> = [
  (320, 480), (320, 568), (568, 260), (844, 390), (1280, 800),
]

// Those, with the extremes of shape, and one on each side of the change of layout.
pub const varied_windows: List<(Int, Int)> =
  usual_windows + [(390, 844), (932, 260), (1920, 1080), (780, 500), (781, 500)]

// What the mill should leave free for a panel on either side. That's 30% of the width, up to 200
// pixels, unless the window is so narrow that the panels are stacked above it.
pub fn margin_for(width: F64, height: F64) -> F64 {
  if width * 25.0 <= height * 39.0 { 0.0 } else { min(200.0, width * 3.0 / 10.0) }
}

test "a margin is none when stacked, then 30% of the width, and at most 200 pixels" {
  expect margin_for(480.0, 320.0) == 0.0 and margin_for(780.0, 500.0) == 0.0
  expect margin_for(440.0, 280.0) == 132.0 and margin_for(500.0, 320.0) == 150.0
  expect margin_for(568.0, 260.0) == 170.4 and margin_for(640.0, 360.0) == 192.0
  expect margin_for(781.0, 500.0) == 200.0 and margin_for(1280.0, 800.0) == 200.0
}

pub fn margin_in(tab: BrowserTab) -> F64 {
  window = tab.bounding_box(css("main"))
  margin_for(window.width, window.height)
}

pub fn screen_of(width: Int, height: Int) -> BoundingBox {
  BoundingBox { x: 0.0, y: 0.0, width: F64(width), height: F64(height) }
}

pub fn is_within(inner: BoundingBox, outer: BoundingBox) -> Bool {
  outer.x <= inner.x
    and inner.x + inner.width <= outer.x + outer.width
    and outer.y <= inner.y
    and inner.y + inner.height <= outer.y + outer.height
}

pub fn expect_apart_within(boxes: [BoundingBox], outer: BoundingBox) {
  for i, box in boxes {
    expect is_within(box, outer)
    expect not boxes[..i].any(other => other.overlaps(box))
  }
}

// Both must be whole, apart, and off the panels, a sign and the advice. The mark is drawn 12.75
// pixels round its middle, and the tag 10.5 round the line of its words.
pub fn expect_mark_and_tag_clear(mark: Vector, tag: MarkTag, lens: Camera) {
  (left, right) = (tag.center - at(tag.half, 0.0), tag.center + at(tag.half, 0.0))
  for (point, radius) in [(mark, 12.75), (left, 10.5), (right, 10.5)] {
    expect lens.margin + radius <= point.x <= lens.width - lens.margin - radius
    expect lens.head + radius <= point.y <= lens.height - lens.foot - radius
  }

  expect (mark - mark.nearest_on(left, right)).length() > 12.75 + 10.5
}
