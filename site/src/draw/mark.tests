import test_tabs { wait }
import ../playing { color_at, hold, open_game }
import ../rules/mills { played }
import ./hanging

type Pixels = Int where 100 <= it <= 4000

test "the mark is on the screen wherever its stretch is" (y: i16, width: Pixels, height: Pixels) {
  lens = Camera { width: F64(width), height: F64(height), focus: at(400.0, 1000.0) }
  spot = placement(at(each(0.0, 800.0), F64(y)), lens).position
  expect 0.0 < spot.x < lens.width and 20.0 <= spot.y <= lens.height - 20.0
}

test "the mark is on the thin stretch, and says how far off it is when it's out of sight" {
  // The hurry comes after about 160 cm of line, and is over by 270 cm. The hook is at 40 cm.
  trip = played(0, "22bbb222")
  point = marked_point(trip, hanging.yarn_points(trip))
  expect point.x.is_near(400.0, 0.1) and 290.0 < point.y < 330.0

  near = Camera { width: 844.0, height: 780.0, focus: point }
  expect placement(point, near).position == at(422.0, 390.0)
  expect caption(trip, placement(point, near)) == "Weakest · 108 g"
  far = Camera { ..near, focus: point + at(0.0, 625.0) }
  expect caption(trip, placement(point, far)) == "Weakest · 108 g · 2.5 m up"
}

test "the tag never covers the mark, even on a narrow phone" {
  beside = at(F64(each(0..=16)) * 20.0, each(20.0, 300.0, 480.0))
  center = tag_center(beside, 95.0, Camera { width: 320.0, height: 500.0 })
  expect (beside - beside.nearest_on(center - at(95.0, 0.0), center + at(95.0, 0.0))).length()
    > 24.0
  expect 105.0 < center.x < 215.0 and 10.0 < center.y < 490.0
}

// The mill has the middle 400 pixels, so a centimeter is 0.474 of one. The top of the screen starts
// 240 cm above the roof.
test "the canvas always has the mark, which moves to a weaker stretch and waits at the edge"
    with test_tabs {
  tab = open_game()

  // The leader is all alike, so its first stretch is marked, 46 cm below the roof.
  expect color_at(tab, "#stage", 390.0, 135.0) == color

  // The first new stretch is weaker. It's 5 m above the spindle, and so out of sight.
  hold(tab, "down", 5s)
  wait(1s)
  expect color_at(tab, "#stage", 390.0, 135.0) != color
  expect color_at(tab, "#stage", 392.0, 18.0) == color
}
