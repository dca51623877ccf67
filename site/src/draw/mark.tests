import test_tabs { wait }
import ../playing { color_at, hold, open_game }
import ../rules/mills { played }
import ./hanging

type Pixels = Int where 100 <= it <= 4000

test "the mark is on the screen wherever its stretch is" (y: i16, width: Pixels, height: Pixels) {
  lens = Camera { width: F64(width), height: F64(height), focus: at(400.0, 1000.0) }
  spot = placement(at(each(0.0, 800.0), F64(y)), lens).position
  expect 0.0 < spot.x < lens.width and 20.0 <= spot.y <= lens.height - 20.0
}

test "the mark is on the thin stretch, and says how far off it is when it's out of sight" {
  // The hurry comes after about 160 cm of line, and is over by 270 cm. The hook is at 40 cm.
  trip = played(0, "22bbb222")
  point = marked_point(trip, hanging.yarn_points(trip))
  expect point.x.is_near(400.0, 0.1) and 290.0 < point.y < 330.0

  near = Camera { width: 844.0, height: 780.0, focus: point }
  expect placement(point, near).position == at(422.0, 390.0)
  expect caption(trip, placement(point, near)) == "Weakest · 108 g"
  far = Camera { ..near, focus: point + at(0.0, 625.0) }
  expect caption(trip, placement(point, far)) == "Weakest · 108 g · 2.5 m up"
}

// The window is 800 by 500, so a centimeter is 0.64 pixels, and the spindle settles at 224 pixels
// down.
test "the canvas always has the mark, which moves to a weaker stretch and waits at the edge"
    with test_tabs {
  tab = open_game()

  // The leader is all alike, so its first stretch is marked, 129 cm above the spindle.
  expect color_at(tab, "#stage", 390.0, 142.0) == color

  // The first new stretch is weaker. It's 5 m above the spindle, and so out of sight.
  hold(tab, "down", 5s)
  wait(1s)
  expect color_at(tab, "#stage", 390.0, 142.0) != color
  expect color_at(tab, "#stage", 392.0, 18.0) == color
}
