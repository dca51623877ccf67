// Where the mark and its tag go. stage.tests reads them back from the canvas.
import ../testing/layout { expect_mark_and_tag_clear, margin_for }
import ../testing/moves { rest }
import ../testing/run { Run }
import ./hanging

// A spindle that's far off the screen, as after a snap.
const no_spindle = Circle { center: at(0.0, 9999.0), radius: 10.0 }

type Pixels = Int where 100 <= it <= 4000

test "the mark is on the screen wherever its stretch is" (y: i16, width: Pixels, height: Pixels) {
  lens = Camera { width: F64(width), height: F64(height), focus: at(400.0, 1000.0) }
  spot = placement(at(each(0.0, 800.0), F64(y)), no_spindle, lens).position
  expect 0.0 < spot.x < lens.width and 20.0 <= spot.y <= lens.height - 20.0
}

test "the mark is on the thin stretch, and says how far off it is when it's out of sight" {
  // The hurry comes after about 160 cm of line, and is over by 270 cm. The hook is at 40 cm.
  trip = Run(0, "22bbb222" + rest).trip
  point = marked_point(trip, hanging.yarn_points(trip))
  expect point.x.is_near(400.0, 0.1) and 290.0 < point.y < 330.0

  near = Camera { width: 844.0, height: 780.0, focus: point }
  expect placement(point, no_spindle, near).position == at(422.0, 390.0)
  expect caption(trip, placement(point, no_spindle, near)) == "Weakest · 108 g"
  far = Camera { ..near, focus: point + at(0.0, 625.0) }
  expect caption(trip, placement(point, no_spindle, far)) == "Weakest · 108 g · 2.5\u{a0}m up"
}

test "under a sign, the mark waits below the board and says how far off its stretch is" {
  trip = Run(0, "22bbb222" + rest).trip
  point = marked_point(trip, hanging.yarn_points(trip))
  bare = Camera { width: 844.0, height: 780.0, focus: point + at(0.0, 365.0) }
  expect placement(point, no_spindle, bare).position == at(422.0, 25.0)
  signed = Camera { ..bare, head: 48.0 }
  expect placement(point, no_spindle, signed).position == at(422.0, 68.0)
  expect caption(trip, placement(point, no_spindle, signed)) == "Weakest · 108 g · 0.4\u{a0}m up"
}

test "the tag never covers the mark, even on a narrow phone" {
  beside = at(F64(each(0..=16)) * 20.0, each(20.0, 300.0, 480.0))
  center = MarkTag(beside, 190.0, no_spindle, Camera { width: 320.0, height: 500.0 }).center
  expect (beside - beside.nearest_on(center - at(95.0, 0.0), center + at(95.0, 0.0))).length()
    > 24.0
  expect 105.0 < center.x < 215.0 and 10.0 < center.y < 490.0
}

type Percent = Int where 0 <= it <= 100

test "the mark and its tag keep clear of each other, the panels, a sign and the advice" (
  x: i16,
  y: i16,
  text_width: u8,
  foot: Percent,
) {
  (width, height) =
    each((320.0, 260.0), (320.0, 370.0), (568.0, 260.0), (568.0, 320.0), (1280.0, 800.0))
  margin = margin_for(width, height)
  head = each(0.0, 48.0)
  lens = Camera { width, height, margin, head, foot: F64(foot), focus: at(400.0, 0.0) }
  spot = placement(at(F64(x), F64(y)), no_spindle, lens).position
  expect_mark_and_tag_clear(spot, MarkTag(spot, F64(text_width), no_spindle, lens), lens)
}
