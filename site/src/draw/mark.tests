import random
import test_tabs { BoundingBox, BrowserTab, css, wait }
import ../rules/mills { plans }
import ../rules/recording
import ../testing/layout {
  expect_apart_within, margin_for, margin_in, screen_of, usual_windows, varied_windows,
}
import ../testing/moves { random_presses, reckless, rest }
import ../testing/playing { color_at, hold, open_game, play_moves }
import ../testing/replay { Replay }
import ../testing/run { Run, darn }
import ./hanging
import ./scene
import ./wool
import ./wreck { Wreck }

// A spindle that's far off the screen, as after a snap.
const no_spindle = Circle { center: at(0.0, 9999.0), radius: 10.0 }

type Pixels = Int where 100 <= it <= 4000

test "the mark is on the screen wherever its stretch is" (y: i16, width: Pixels, height: Pixels) {
  lens = Camera { width: F64(width), height: F64(height), focus: at(400.0, 1000.0) }
  spot = placement(at(each(0.0, 800.0), F64(y)), no_spindle, lens).position
  expect 0.0 < spot.x < lens.width and 20.0 <= spot.y <= lens.height - 20.0
}

test "the mark is on the thin stretch, and says how far off it is when it's out of sight" {
  // The hurry comes after about 160 cm of line, and is over by 270 cm. The hook is at 40 cm.
  trip = Run(0, "22bbb222" + rest).trip
  point = marked_point(trip, hanging.yarn_points(trip))
  expect point.x.is_near(400.0, 0.1) and 290.0 < point.y < 330.0

  near = Camera { width: 844.0, height: 780.0, focus: point }
  expect placement(point, no_spindle, near).position == at(422.0, 390.0)
  expect caption(trip, placement(point, no_spindle, near)) == "Weakest · 108 g"
  far = Camera { ..near, focus: point + at(0.0, 625.0) }
  expect caption(trip, placement(point, no_spindle, far)) == "Weakest · 108 g · 2.5\u{a0}m up"
}

test "under a sign, the mark waits below the board and says how far off its stretch is" {
  trip = Run(0, "22bbb222" + rest).trip
  point = marked_point(trip, hanging.yarn_points(trip))
  bare = Camera { width: 844.0, height: 780.0, focus: point + at(0.0, 365.0) }
  expect placement(point, no_spindle, bare).position == at(422.0, 25.0)
  signed = Camera { ..bare, head: 48.0 }
  expect placement(point, no_spindle, signed).position == at(422.0, 68.0)
  expect caption(trip, placement(point, no_spindle, signed)) == "Weakest · 108 g · 0.4\u{a0}m up"
}

test "the tag never covers the mark, even on a narrow phone" {
  beside = at(F64(each(0..=16)) * 20.0, each(20.0, 300.0, 480.0))
  center = MarkTag(beside, 190.0, no_spindle, Camera { width: 320.0, height: 500.0 }).center
  expect (beside - beside.nearest_on(center - at(95.0, 0.0), center + at(95.0, 0.0))).length()
    > 24.0
  expect 105.0 < center.x < 215.0 and 10.0 < center.y < 490.0
}

// The mill has the middle 400 pixels, so a centimeter is 0.474 of one. The top of the screen starts
// 240 cm above the roof.
test "the canvas always has the mark, which moves to a weaker stretch and waits at the edge"
    with test_tabs {
  tab = open_game()

  // The leader is all alike, so its first stretch is marked, 46 cm below the roof.
  expect color_at(tab, "#stage", 390.0, 135.0) == color

  // The first new stretch is weaker. It's 5 m above the spindle, and so out of sight.
  hold(tab, "down", 5s)
  wait(1s)
  expect color_at(tab, "#stage", 390.0, 135.0) != color
  expect color_at(tab, "#stage", 392.0, 18.0) == color
}

type Percent = Int where 0 <= it <= 100

test "the mark and its tag keep clear of each other, the panels, a sign and the advice" (
  x: i16,
  y: i16,
  text_width: u8,
  foot: Percent,
) {
  (width, height) =
    each((320.0, 260.0), (320.0, 370.0), (568.0, 260.0), (568.0, 320.0), (1280.0, 800.0))
  margin = margin_for(width, height)
  head = each(0.0, 48.0)
  lens = Camera { width, height, margin, head, foot: F64(foot), focus: at(400.0, 0.0) }
  spot = placement(at(F64(x), F64(y)), no_spindle, lens).position
  MarkTag { center, half } = MarkTag(spot, F64(text_width), no_spindle, lens)
  (left, right) = (center - at(half, 0.0), center + at(half, 0.0))
  for (point, radius) in [(spot, 12.75), (left, 10.5), (right, 10.5)] {
    expect margin + radius <= point.x <= width - margin - radius
    expect head + radius <= point.y <= height - F64(foot) - radius
  }

  expect (spot - spot.nearest_on(left, right)).length() > 12.75 + 10.5
}

// The page's camera.
fn Replay.lens_on(self, tab: BrowserTab) -> Camera {
  stage = tab.bounding_box(css("#stage"))
  var lens = Camera {
    width: stage.width.round(),
    height: stage.height.round(),
    margin: margin_in(tab),
  }

  if tab.is_visible(css(".advice span")) {
    lens.foot = stage.height - overlays(tab, selector: ".advice span")[0].y
  }

  scene.aim(edit lens, @run.place, @run.trip, @extras)
  lens
}

fn Replay.spindle_in(self, lens: Camera) -> Circle {
  lens.circle_on_screen(hanging.spindle_outline(@run.trip, @run.trip.spindle.position))
}

// Where the weakest stretch is on the page's canvas.
fn Replay.stretch_on(self, tab: BrowserTab) -> Vector {
  lens = @lens_on(tab)
  lens.to_screen(
    @extras.wreck?.frayed_end() else marked_point(@run.trip, hanging.yarn_points(@run.trip))
  )
}

// What the page lays over the canvas, in the canvas's own pixels.
fn overlays(
  tab: BrowserTab,
  selector: Str = ".panel, #sign, .advice span, .pads button, dialog",
) -> List<BoundingBox> {
  stage = tab.bounding_box(css("#stage"))
  tab.bounding_boxes(css(selector))
    .map(it => BoundingBox { ..it, x: it.x - stage.x, y: it.y - stage.y })
}

// Whether the mark's color is this far from a point, on each side of it.
fn is_red_round(tab: BrowserTab, center: Vector, radius: F64) -> Bool {
  [at(radius, 0.0), at(-radius, 0.0), at(0.0, radius), at(0.0, -radius)].all(
    it => color_at(tab, "#stage", center.x + it.x, center.y + it.y) == color
  )
}

fn is_uncovered(tab: BrowserTab, center: Vector) -> Bool {
  ring = BoundingBox { x: center.x - 12.75, y: center.y - 12.75, width: 25.5, height: 25.5 }
  not overlays(tab).any(it => it.overlaps(ring))
}

// How many pixels of a row, between the margins, have the pale pink of the tag's words.
fn lettering_in(tab: BrowserTab, y: F64) -> Int {
  from = margin_in(tab)
  to = tab.bounding_box(css("#stage")).width - from
  List.filled_by((to - from).to_int_clamped(0, 999) / 2, i => from + 2.0 * F64(i)).count(x => {
    pixel = tab.color_at(css("#stage"), x, y)
    pixel.r > 200 and pixel.r - 40 > pixel.g > 150 and pixel.b > pixel.g
  })
}

test "the advice covers neither the mark nor its tag, when the stretch is on the lowest floor"
    with test_tabs {
  set_time_limit(2m)
  moves = "222222222313333311111331112222233331773222222255555355"
  tab = open_game(width: 320, height: 568)
  play_moves(tab, moves, then_wait: 0s)
  tab.press("p")
  var replay = Replay(Run(0, ""))
  replay.play(moves, moves.size * 6)

  // In the last window the advice is so tall that it hides the stretch, and the mark waits above
  // it. The spindle is there, so the mark goes to its right.
  for (width, height, is_hidden) in [
    (320, 568, false), (740, 360, false), (568, 320, false), (440, 280, true),
  ] {
    tab.resize(width, height)
    wait(80ms)
    stretch = replay.stretch_on(tab)
    advice = overlays(tab, selector: ".advice span")[0]
    expect is_hidden == (stretch.y + 12.75 > advice.y)
    spindle = replay.spindle_in(replay.lens_on(tab))
    beside = at(spindle.center.x + spindle.radius + 13.0, advice.y - 20.0)
    spot = if is_hidden { beside } else { stretch }
    expect is_red_round(tab, spot, 9.5) and is_uncovered(tab, spot)

    // The tag is beside the mark or over it.
    expect [spot.y, spot.y - 27.0].sum(y => lettering_in(tab, y)) > 10
  }
}

test "a sign covers neither the mark nor its tag, which go back to the edge when it comes down"
    with test_tabs {
  set_time_limit(2m)
  moves = recording.demos[0][..27] + "555555"
  tab = open_game()
  play_moves(tab, moves, then_wait: 0s)
  var replay = Replay(Run(0, ""))
  replay.play(moves, moves.size * 6)
  for (signs, y) in [(1, 68.0), (0, 20.0)] {
    tab.press("p")
    expect tab.count(css("#sign")) == signs
    for (width, height) in usual_windows {
      tab.resize(width, height)
      wait(40ms)
      stretch = replay.stretch_on(tab)
      spot = at(stretch.x, y)
      expect stretch.y < y and is_red_round(tab, spot, 9.5) and is_uncovered(tab, spot)

      // The tag is beside the mark or under it, or under the spindle if that's in the way.
      spindle = replay.spindle_in(replay.lens_on(tab))
      is_in_the_way = spindle.center.y - spindle.radius < y + 27.0 + 11.0
      under = if is_in_the_way { spindle.center.y + spindle.radius + 12.0 } else { y + 27.0 }
      expect [y, under].sum(row => lettering_in(tab, row)) > 10
    }

    tab.press("p")
    wait(2s)
    replay.play(moves, 50)
  }
}

test "pausing doesn't hide the mark" with test_tabs {
  moves = "22bbb222"
  tab = open_game(width: 320, height: 568)
  play_moves(tab, moves, then_wait: 0s)
  tab.press("p")
  wait(400ms)
  var replay = Replay(Run(0, ""))
  replay.play(moves, moves.size * 6)
  spot = replay.stretch_on(tab)
  expect tab.is_visible("Paused") and is_red_round(tab, spot, 9.8) and is_uncovered(tab, spot)
}

test "in a window of any shape, only a sign and the advice lie over the mill, even in a pause"
    with test_tabs {
  set_time_limit(3m)
  has_touch_screen = each(false, true)
  tab = open_game(has_touch_screen: has_touch_screen)
  tab.set_frame_rate(5)
  others: List<(Int, Int)> = [(768, 1024), (568, 320), (440, 280), (640, 360)]
  for (width, height) in varied_windows + others {
    tab.resize(width, height)
    stage = tab.bounding_box(css("#stage"))
    margin = margin_in(tab)
    mill = BoundingBox {
      x: margin,
      y: 0.0,
      width: stage.width - 2.0 * margin,
      height: stage.height,
    }

    expect not overlays(tab, selector: ".panel, .pads button").any(it => it.overlaps(mill))
    for tool in ["Sound", "Restart", "Pause"] {
      // Nothing hovers on a touch screen.
      if has_touch_screen { break }
      tab.hover(tool)
      wait(400ms)
      expect not overlays(tab, selector: "[role=tooltip]").any(it => it.overlaps(mill))
    }

    tab.press("p")
    wait(400ms)
    expect not overlays(tab, selector: "dialog, dialog *").any(it => it.overlaps(mill))
    expect not tab.overflows_horizontally(css("dialog"))
    expect_apart_within(tab.bounding_boxes(css("dialog button")), screen_of(width, height))
    tab.click("Carry on")
  }
}

// How far the middle of the oldest of the weakest stretches is along the line, worked out afresh.
fn distance_to_weakest(trip: Descent) -> F64 {
  stretches = trip.yarn.stretches
  least = stretches.map(it => it.strength()).min()
  var from = 0.0
  for it in stretches {
    to = from + (if it.twist >= 150 { 3.0 } else { 10.0 })
    if it.strength() == least {
      return (min(from, trip.line_length()) + min(to, trip.line_length())) / 2.0
    }

    from = to
  }

  panic("no stretch is the weakest")
}

fn slack_in(trip: Descent) -> F64 { trip.line_length() - trip.route.length() }
fn held_by_pegs(trip: Descent) -> F64 { trip.route.length() - trip.route.free_length() }

test "however the yarn lies, the marked point is as far along it as its weakest stretch" (
  seed: u16,
) {
  var rng = random.new(seed)
  number = rng.below(plans.size)
  moves = recording.demos[number][..rng.below(30)] + random_presses(4, edit rng, among: "134568ac")
  var replay = Replay(Run(number, ""))
  for _ in 0..moves.size {
    replay.play(moves, 6)
    trip = replay.run.trip
    points = hanging.yarn_points(trip)
    expect (points[0] - replay.run.place.hook()).length() < 0.01
    expect (points[points.size - 1] - trip.spindle.position).length() < 0.01

    // A stretch is drawn straight, so its middle cuts a little inside a peg's curve.
    point = marked_point(trip, points)
    distance = distance_to_weakest(trip)
    if slack_in(trip) <= 0.0 {
      along = distance / trip.line_length() * trip.route.length()
      expect (point - trip.route.point_at(along)).length() < 2.0
    } else if distance + 5.0 <= held_by_pegs(trip) {
      expect (point - trip.route.point_at(distance)).length() < 2.0
    } else {
      // Slack yarn bellies out sideways, and is shared evenly between the pivot and the spindle.
      share = (distance - held_by_pegs(trip)) / (trip.line_length() - held_by_pegs(trip))
      ahead = (point - trip.route.pivot()).dot(trip.route.direction())
      expect ahead.is_near(share * trip.route.free_length(), 3.0)
    }

    // A break moves the mark only from the middle of its stretch to the foot.
    if trip.outcome() == :snapped {
      expect (Wreck(trip).frayed_end() - point).length() < 8.0
      return
    }
  }
}

table Lie | mill: Size | moves: Str {
  wrapped | 1          | "222222211133331111bb"
  slack   | 4          | "555aaaaaabbbb666666"
  kinked  | 1          | "222224444442b11111"
  snapped | 2          | "333aaaaaaccc"
}

fn Lie.describes(self, trip: Descent) -> Bool {
  match self {
    :wrapped => trip.route.pegs_caught() >= 2 and distance_to_weakest(trip) > held_by_pegs(trip)
    :slack => slack_in(trip) > 50.0 and distance_to_weakest(trip) > held_by_pegs(trip)
    :kinked => trip.yarn.stretches[..trip.yarn.weakest()].count(it => it.is_kinked()) >= 3
    :snapped => trip.outcome() == :snapped
  }
}

test "the ring is on its stretch and uncovered, on wrapped, slack, kinked or snapped yarn"
    with test_tabs {
  set_time_limit(3m)
  lie = each(Lie.all)
  tab = open_game(mill: plans[lie.mill].name)
  play_moves(tab, lie.moves, then_wait: 0s)

  // Pausing holds the yarn still. A wreck can't be paused, so it goes on settling frame by frame.
  tab.press("p")
  var replay = Replay(Run(lie.mill, ""))
  replay.play(lie.moves, lie.moves.size * 6)
  expect lie.describes(replay.run.trip)
  for (width, height, ratio) in [
    (320, 568, 1.0), (390, 844, 3.0), (568, 320, 2.0), (1280, 800, 1.0),
  ] {
    tab.resize(width, height, pixel_ratio: ratio)
    wait(40ms)
    if lie == :snapped { replay.play(lie.moves, 1) }
    spot = replay.stretch_on(tab)
    expect is_red_round(tab, spot, 9.8) and not is_red_round(tab, spot, 6.0)
    expect is_uncovered(tab, spot)
  }
}

test "after a join the ring is on its stretch and uncovered, and a darn shows on the line"
    with test_tabs {
  set_time_limit(2m)
  tab = open_game(has_touch_screen: true)
  play_moves(tab, reckless)
  tab.click("Join the yarn")
  var run = Run(0, reckless)
  run.join()
  replay = Replay(run)
  for (width, height) in usual_windows {
    tab.resize(width, height, pixel_ratio: 2.0)
    wait(80ms)
    spot = replay.stretch_on(tab)
    expect is_red_round(tab, spot, 9.8) and is_uncovered(tab, spot)
  }

  // The spindle hangs still, so the camera does too. These stretches are clear of the mark's glow.
  var lens = Camera { width: 1280.0, height: 800.0, margin: 200.0 }
  lens.look_at(replay.extras.focus, run.place.depth())
  hold(tab, "e", 1640ms)
  wait(1s)
  run.hold(darn, 1640)
  points = hanging.yarn_points(run.trip)
  stitched = [24, 25, 26, 27, 28, 29].filter(i => {
    stitch = lens.to_screen((points[i] + points[i + 1]) / 2.0 + at(0.0, 2.2))
    color_at(tab, "#stage", stitch.x, stitch.y) == wool.stitch_color
  })

  expect stitched == [27, 28, 29] and not run.trip.yarn.stretches[26].is_darned
}

// The height of the whorl's bright top in a column of the canvas, if any of it shows there.
fn whorl_in(tab: BrowserTab, x: F64) -> F64? {
  List
    .filled_by(160, i => 50.0 + F64(i) / 2.0)
    .first_where(y => color_at(tab, "#stage", x, y) == "#4fc7bd")
}

// Looks at a spindle that hangs straight down the middle of the mill, with undyed or yellow fleece.
fn expect_spindle_in_sight(tab: BrowserTab) {
  stage = tab.bounding_box(css("#stage"))
  scale = Camera {
    width: stage.width.round(),
    height: stage.height.round(),
    margin: margin_in(tab),
  }.scale()

  middle = stage.width / 2.0
  top = whorl_in(tab, middle - 14.0 * scale) else panic("the whorl can't be seen")
  expect color_at(tab, "#stage", middle + 14.0 * scale, top + 2.0 * scale) == "#4fc7bd"
  fleece = tab.color_at(css("#stage"), middle, top - 20.0 * scale)
  expect fleece.r > 200 and fleece.g > 170
  whole = BoundingBox {
    x: middle - 23.0 * scale,
    y: top - 39.0 * scale,
    width: 46.0 * scale,
    height: 70.0 * scale,
  }

  expect not overlays(tab).any(it => it.overlaps(whole))
}

// `mark` is the mark's middle, and `row` is the height of the tag's words.
fn expect_mark_in_sight(tab: BrowserTab, mark: Vector, row: F64) {
  (width, margin) = (tab.bounding_box(css("#stage")).width, margin_in(tab))
  expect is_red_round(tab, mark, 9.8) and is_uncovered(tab, mark)
  expect lettering_in(tab, row) > 10
  tag = BoundingBox { x: margin, y: row - 10.5, width: width - 2.0 * margin, height: 21.0 }
  expect not overlays(tab).any(it => it.overlaps(tag))
}

// Only in the last window is the marked stretch under the sign, so that the mark has to wait.
test "on a phone's side, a descent starts with the spindle, the mark and its tag all in sight"
    with test_tabs {
  set_time_limit(3m)
  tab = open_game(has_touch_screen: each(false, true))
  for (width, height, mark, row) in [
    (568, 260, at(284.0, 77.0), 132.0),
    (568, 320, at(284.0, 77.0), 132.0),
    (667, 320, at(333.5, 90.5), 63.5),
    (480, 320, at(262.0, 68.0), 68.0),
  ] {
    tab.resize(width, height, pixel_ratio: 2.0)
    wait(80ms)
    expect tab.is_visible(css("#sign"))
    expect_spindle_in_sight(tab)
    expect_mark_in_sight(tab, mark, row)
  }
}

test "the mark that waits under a sign keeps off the spindle" with test_tabs {
  set_time_limit(2m)
  tab = open_game(width: 480, height: 320, has_touch_screen: true)
  tab.resize(480, 320, pixel_ratio: 2.0)
  play_moves(tab, "22222bbb55", then_wait: 2s)
  expect tab.texts(css("#time, #sign b")) == ["4.4 s", "Carding room"]
  expect_spindle_in_sight(tab)
  expect_mark_in_sight(tab, at(262.0, 68.0), 68.0)
}

// A window at some size of font, with the height that's left for its canvas, and the most of that
// which the advice covers.
data TightView { width: Int, height: Int, font: Int = 16, canvas_height: F64, foot: F64 }

fn TightView.camera(self) -> Camera {
  margin = margin_for(F64(@width), F64(@height))
  Camera { width: F64(@width), height: @canvas_height, margin, foot: @foot }
}

// The tightest windows of each kind.
const tight_views: List<TightView> = [
  TightView { width: 320, height: 480, canvas_height: 278.0, foot: 72.0 },
  TightView { width: 480, height: 320, canvas_height: 131.0, foot: 42.0 },
  TightView { width: 500, height: 320, canvas_height: 320.0, foot: 110.0 },
  TightView { width: 568, height: 260, canvas_height: 260.0, foot: 76.0 },
  TightView { width: 667, height: 320, canvas_height: 320.0, foot: 76.0 },
  TightView { width: 844, height: 390, canvas_height: 390.0, foot: 100.0 },
  TightView { width: 1280, height: 800, canvas_height: 800.0, foot: 90.0 },
  TightView { width: 400, height: 480, font: 24, canvas_height: 240.0, foot: 64.0 },
  TightView { width: 480, height: 480, font: 24, canvas_height: 201.0, foot: 71.0 },
]

// Discs that cover the spindle, in centimeters: its shaft, its whorl and its fleece.
fn spindle_parts(trip: Descent) -> List<(Vector, F64)> {
  (position, down) = (trip.spindle.position, trip.route.direction())
  fleece = 4.0 + F64(trip.yarn.unspun).sqrt() * 0.42
  [
    (position - down * 46.0, 10.0),
    (position + down * 22.0, 3.0),
    (position + down * 2.0, 23.0),
    (position - down * (10.0 + fleece * 0.8), fleece * 1.14),
  ]
}

fn expect_all_in_sight(replay: Replay, stretch: Vector, view: Camera) {
  trip = replay.run.trip
  var lens = view
  scene.aim(edit lens, replay.run.place, trip, replay.extras)
  spindle = replay.spindle_in(lens)
  spot = placement(stretch, spindle, lens)

  // The widest of the usual fonts has about 7 pixels to a letter.
  text_width = 7.0 * F64(caption(trip, spot).char_count())
  MarkTag { center, half } = MarkTag(spot.position, text_width, spindle, lens)
  (left, right) = (center - at(half, 0.0), center + at(half, 0.0))
  expect 2.0 * half >= 0.6 * text_width
  expect (spot.position - spot.position.nearest_on(left, right)).length() > 12.75 + 10.5
  for (point, radius) in [(spot.position, 12.75), (left, 10.5), (right, 10.5)] {
    expect lens.margin + radius <= point.x <= lens.width - lens.margin - radius
    expect lens.head + radius <= point.y <= lens.clear_height() - radius
  }

  is_ring = spot.centimeters_above == 0.0
  if is_ring {
    expect (spot.position - lens.to_screen(stretch)).length() < 13.0
  }

  for (middle, size) in spindle_parts(trip) {
    (point, radius) = (lens.to_screen(middle), size * lens.scale())
    expect lens.head + radius <= point.y <= lens.clear_height() - radius
    expect (point - point.nearest_on(left, right)).length() >= radius + 10.5
    expect is_ring or (point - spot.position).length() >= radius + 11.5
  }
}

test "all through any descent, the spindle, the mark and its tag are in sight and apart" (
  seed: u16,
) {
  set_time_limit(2m)
  var rng = random.new(seed)
  number = rng.below(plans.size)
  demo = recording.demos[number]
  moves = demo[..rng.below(demo.size + 1)] + random_presses(5, edit rng, among: "123456789abc")
  var replay = Replay(Run(number, ""))
  for _ in 0..moves.size * 3 {
    if replay.run.trip.outcome() == :snapped { return }
    stretch = marked_point(replay.run.trip, hanging.yarn_points(replay.run.trip))
    for view in tight_views {
      foot = [0.0, view.foot / 2.0, view.foot][rng.below(3)]
      for head in [0.0, 48.0] {
        expect_all_in_sight(replay, stretch, Camera { ..view.camera(), head, foot })
      }
    }

    replay.play(moves, 2)
  }
}

// The spindle rises faster than the camera follows, and here there's little room under a sign.
test "the page keeps a climbing spindle out from under a sign" with test_tabs {
  set_time_limit(2m)
  tab = open_game(width: 480, height: 320, has_touch_screen: true)
  tab.resize(480, 320, pixel_ratio: 2.0)
  play_moves(tab, "2222558888", then_wait: 0s)
  expect tab.is_visible(css("#sign"))
  expect_spindle_in_sight(tab)
}

test "the smallest windows leave as much room as the test of any descent assumes" with test_tabs {
  set_time_limit(2m)

  // This mill starts with the longest advice.
  tab = open_game(mill: "Teasel Mill", has_touch_screen: each(false, true))

  // A page test can't set the font.
  for view in tight_views.filter(it => it.font == 16) {
    tab.resize(view.width, view.height)
    wait(40ms)
    expect overlays(tab, selector: ".advice span")[0].y >= view.camera().clear_height()
  }
}

test "once the camera has gone to a break, the tag says that it broke there" with test_tabs {
  set_time_limit(2m)
  tab = open_game(width: 1280, height: 800)
  play_moves(tab, reckless, then_wait: 1s)
  var replay = Replay(Run(0, ""))
  replay.play(reckless, reckless.size * 6 + 25)
  lens = replay.lens_on(tab)
  broken = replay.extras.wreck else panic("the yarn held")
  spot = placement(broken.frayed_end(), no_spindle, lens)
  expect caption(replay.run.trip, spot) == "Broke here · 72 g"

  // A test can't read a canvas's words, but it can see that the red tag is about as long as these.
  expect is_red_round(tab, spot.position, 9.8) and not is_red_round(tab, spot.position, 6.0)
  is_tag = [40.0, 110.0, 170.0].map(
    x => color_at(tab, "#stage", spot.position.x + x, spot.position.y - 8.0) == color
  )
  expect is_tag == [true, true, false]
}
