// The spindle stays in sight, with the mark and its tag.
import random
import test_tabs { BoundingBox, BrowserTab, css, wait }
import ../rules/mills { plans }
import ../rules/recording
import ../rules/vector { at }
import ../testing/canvas { color_at, is_red_round, is_uncovered, lettering_in, overlays }
import ../testing/layout { expect_mark_and_tag_clear, margin_for, margin_in }
import ../testing/moves { random_presses }
import ../testing/playing { open_game, play_moves }
import ../testing/replay { Replay }
import ../testing/run { Run }
import ./mark_tag { MarkTag }

// The height of the whorl's bright top in a column of the canvas, if any of it shows there.
fn whorl_in(tab: BrowserTab, x: F64) -> F64? {
  List
    .filled_by(160, i => 50.0 + F64(i) / 2.0)
    .first_where(y => color_at(tab, "#stage", x, y) == "#4fc7bd")
}

// Looks at a spindle that hangs straight down the middle of the mill, with undyed or yellow fleece.
fn expect_spindle_in_sight(tab: BrowserTab) {
  stage = tab.bounding_box(css("#stage"))
  scale = Camera {
    width: stage.width.round(),
    height: stage.height.round(),
    margin: margin_in(tab),
  }.scale()

  middle = stage.width / 2.0
  top = whorl_in(tab, middle - 14.0 * scale) else panic("the whorl can't be seen")
  expect color_at(tab, "#stage", middle + 14.0 * scale, top + 2.0 * scale) == "#4fc7bd"
  fleece = tab.color_at(css("#stage"), middle, top - 20.0 * scale)
  expect fleece.r > 200 and fleece.g > 170
  whole = BoundingBox {
    x: middle - 23.0 * scale,
    y: top - 39.0 * scale,
    width: 46.0 * scale,
    height: 70.0 * scale,
  }

  expect not overlays(tab).any(it => it.overlaps(whole))
}

// `spot` is the mark's middle, and `row` is the height of the tag's words.
fn expect_mark_in_sight(tab: BrowserTab, spot: Vector, row: F64) {
  (width, margin) = (tab.bounding_box(css("#stage")).width, margin_in(tab))
  expect is_red_round(tab, spot, 9.8) and is_uncovered(tab, spot)
  expect lettering_in(tab, row) > 10
  tag = BoundingBox { x: margin, y: row - 10.5, width: width - 2.0 * margin, height: 21.0 }
  expect not overlays(tab).any(it => it.overlaps(tag))
}

// Only in the last window is the marked stretch under the sign, so that the mark has to wait.
test "on a phone's side, a descent starts with the spindle, the mark and its tag all in sight"
    with test_tabs {
  set_time_limit(3m)
  tab = open_game(has_touch_screen: each(false, true))
  for (width, height, spot, row) in [
    (568, 260, at(284.0, 77.0), 132.0),
    (568, 320, at(284.0, 77.0), 132.0),
    (667, 320, at(333.5, 90.5), 63.5),
    (480, 320, at(262.0, 68.0), 68.0),
  ] {
    tab.resize(width, height, pixel_ratio: 2.0)
    wait(80ms)
    expect tab.is_visible(css("#sign"))
    expect_spindle_in_sight(tab)
    expect_mark_in_sight(tab, spot, row)
  }
}

test "the mark that waits under a sign keeps off the spindle" with test_tabs {
  set_time_limit(2m)
  tab = open_game(width: 480, height: 320, has_touch_screen: true)
  tab.resize(480, 320, pixel_ratio: 2.0)
  play_moves(tab, "22222bbb55", then_wait: 2s)
  expect tab.texts(css("#time, #sign b")) == ["4.4 s", "Carding room"]
  expect_spindle_in_sight(tab)
  expect_mark_in_sight(tab, at(262.0, 68.0), 68.0)
}

// A window at some size of font, with the height that's left for its canvas, and the most of that
// which the advice covers.
data TightView { width: Int, height: Int, font: Int = 16, canvas_height: F64, foot: F64 }

fn TightView.camera(self) -> Camera {
  margin = margin_for(F64(@width), F64(@height))
  Camera { width: F64(@width), height: @canvas_height, margin, foot: @foot }
}

// The tightest windows of each kind.
const tight_views: List<TightView> = [
  TightView { width: 320, height: 480, canvas_height: 278.0, foot: 72.0 },
  TightView { width: 480, height: 320, canvas_height: 131.0, foot: 42.0 },
  TightView { width: 500, height: 320, canvas_height: 320.0, foot: 110.0 },
  TightView { width: 568, height: 260, canvas_height: 260.0, foot: 76.0 },
  TightView { width: 667, height: 320, canvas_height: 320.0, foot: 76.0 },
  TightView { width: 844, height: 390, canvas_height: 390.0, foot: 100.0 },
  TightView { width: 1280, height: 800, canvas_height: 800.0, foot: 90.0 },
  TightView { width: 400, height: 480, font: 24, canvas_height: 240.0, foot: 64.0 },
  TightView { width: 480, height: 480, font: 24, canvas_height: 201.0, foot: 71.0 },
]

// Discs that cover the spindle, in centimeters: its shaft, its whorl and its fleece.
fn spindle_parts(trip: Descent) -> List<(Vector, F64)> {
  (position, down) = (trip.spindle.position, trip.route.direction())
  fleece = 4.0 + F64(trip.yarn.unspun).sqrt() * 0.42
  [
    (position - down * 46.0, 10.0),
    (position + down * 22.0, 3.0),
    (position + down * 2.0, 23.0),
    (position - down * (10.0 + fleece * 0.8), fleece * 1.14),
  ]
}

fn expect_all_in_sight(replay: Replay, stretch: Vector, view: Camera) {
  trip = replay.run.trip
  var lens = view
  aim(edit lens, replay.run.place, trip, replay.extras)
  spindle = replay.spindle_in(lens)
  spot = mark.placement(stretch, spindle, lens)

  // The widest of the usual fonts has about 7 pixels to a letter.
  text_width = 7.0 * F64(mark.caption(trip, spot).char_count())
  tag = MarkTag(spot.position, text_width, spindle, lens)
  expect 2.0 * tag.half >= 0.6 * text_width
  expect_mark_and_tag_clear(spot.position, tag, lens)

  is_ring = spot.centimeters_above == 0.0
  if is_ring {
    expect (spot.position - lens.to_screen(stretch)).length() < 13.0
  }

  (left, right) = (tag.center - at(tag.half, 0.0), tag.center + at(tag.half, 0.0))
  for (middle, size) in spindle_parts(trip) {
    (point, radius) = (lens.to_screen(middle), size * lens.scale())
    expect lens.head + radius <= point.y <= lens.clear_height() - radius
    expect (point - point.nearest_on(left, right)).length() >= radius + 10.5
    expect is_ring or (point - spot.position).length() >= radius + 11.5
  }
}

test "all through any descent, the spindle, the mark and its tag are in sight and apart" (
  seed: u16,
) {
  set_time_limit(2m)
  var rng = random.new(seed)
  number = rng.below(plans.size)
  demo = recording.demos[number]
  moves = demo[..rng.below(demo.size + 1)] + random_presses(5, edit rng, among: "123456789abc")
  var replay = Replay(Run(number, ""))
  for _ in 0..moves.size * 3 {
    if replay.run.trip.outcome() == :snapped { return }
    stretch = mark.marked_point(replay.run.trip, hanging.yarn_points(replay.run.trip))
    for view in tight_views {
      foot = [0.0, view.foot / 2.0, view.foot][rng.below(3)]
      for head in [0.0, 48.0] {
        expect_all_in_sight(replay, stretch, Camera { ..view.camera(), head, foot })
      }
    }

    replay.play(moves, 2)
  }
}

// The spindle rises faster than the camera follows, and here there's little room under a sign.
test "the page keeps a climbing spindle out from under a sign" with test_tabs {
  set_time_limit(2m)
  tab = open_game(width: 480, height: 320, has_touch_screen: true)
  tab.resize(480, 320, pixel_ratio: 2.0)
  play_moves(tab, "2222558888", then_wait: 0s)
  expect tab.is_visible(css("#sign"))
  expect_spindle_in_sight(tab)
}

test "the smallest windows leave as much room as the test of any descent assumes" with test_tabs {
  set_time_limit(2m)

  // This mill starts with the longest advice.
  tab = open_game(mill: "Teasel Mill", has_touch_screen: each(false, true))

  // A page test can't set the font.
  for view in tight_views.filter(it => it.font == 16) {
    tab.resize(view.width, view.height)
    wait(40ms)
    expect overlays(tab, selector: ".advice span")[0].y >= view.camera().clear_height()
  }
}
