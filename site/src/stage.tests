// The mark and its tag, read back from the canvas.
import test_tabs { css, wait }
import ./draw/hanging
import ./draw/mark
import ./draw/wool
import ./rules/recording
import ./rules/vector { at }
import ./testing/canvas { color_at, is_red_round, is_uncovered, lettering_in, overlays }
import ./testing/layout { usual_windows }
import ./testing/moves { reckless }
import ./testing/playing { hold, open_game, play_moves }
import ./testing/replay { Replay }
import ./testing/run { Run, darn }

with test_tabs

// The mill has the middle 400 pixels, so a centimeter is 0.474 of one. The top of the screen starts
// 240 cm above the roof.
test "the canvas always has the mark, which moves to a weaker stretch and waits at the edge" {
  tab = open_game()

  // The leader is all alike, so its first stretch is marked, 46 cm below the roof.
  expect color_at(tab, "#stage", 390.0, 135.0) == mark.color

  // The first new stretch is weaker. It's 5 m above the spindle, and so out of sight.
  hold(tab, "down", 5s)
  wait(1s)
  expect color_at(tab, "#stage", 390.0, 135.0) != mark.color
  expect color_at(tab, "#stage", 392.0, 18.0) == mark.color
}

test "the advice covers neither the mark nor its tag, when the stretch is on the lowest floor" {
  set_time_limit(2m)
  moves = "222222222313333311111331112222233331773222222255555355"
  tab = open_game(width: 320, height: 568)
  play_moves(tab, moves, then_wait: 0s)
  tab.press("p")
  var replay = Replay(Run(0, ""))
  replay.play(moves, moves.size * 6)

  // In the last window the advice is so tall that it hides the stretch, and the mark waits above
  // it. The spindle is there, so the mark goes to its right.
  for (width, height, is_hidden) in [
    (320, 568, false), (740, 360, false), (568, 320, false), (440, 280, true),
  ] {
    tab.resize(width, height)
    wait(80ms)
    stretch = replay.stretch_on(tab)
    advice = overlays(tab, selector: ".advice span")[0]
    expect is_hidden == (stretch.y + 12.75 > advice.y)
    spindle = replay.spindle_in(replay.lens_on(tab))
    beside = at(spindle.center.x + spindle.radius + 13.0, advice.y - 20.0)
    spot = if is_hidden { beside } else { stretch }
    expect is_red_round(tab, spot, 9.5) and is_uncovered(tab, spot)

    // The tag is beside the mark or over it.
    expect [spot.y, spot.y - 27.0].sum(y => lettering_in(tab, y)) > 10
  }
}

test "a sign covers neither the mark nor its tag, which go back to the edge when it comes down" {
  set_time_limit(2m)
  moves = recording.demos[0][..27] + "555555"
  tab = open_game()
  play_moves(tab, moves, then_wait: 0s)
  var replay = Replay(Run(0, ""))
  replay.play(moves, moves.size * 6)
  for (signs, y) in [(1, 68.0), (0, 20.0)] {
    tab.press("p")
    expect tab.count(css("#sign")) == signs
    for (width, height) in usual_windows {
      tab.resize(width, height)
      wait(40ms)
      stretch = replay.stretch_on(tab)
      spot = at(stretch.x, y)
      expect stretch.y < y and is_red_round(tab, spot, 9.5) and is_uncovered(tab, spot)

      // The tag is beside the mark or under it, or under the spindle if that's in the way.
      spindle = replay.spindle_in(replay.lens_on(tab))
      is_in_the_way = spindle.center.y - spindle.radius < y + 27.0 + 11.0
      under = if is_in_the_way { spindle.center.y + spindle.radius + 12.0 } else { y + 27.0 }
      expect [y, under].sum(row => lettering_in(tab, row)) > 10
    }

    tab.press("p")
    wait(2s)
    replay.play(moves, 50)
  }
}

test "pausing doesn't hide the mark" {
  moves = "22bbb222"
  tab = open_game(width: 320, height: 568)
  play_moves(tab, moves, then_wait: 0s)
  tab.press("p")
  wait(400ms)
  var replay = Replay(Run(0, ""))
  replay.play(moves, moves.size * 6)
  spot = replay.stretch_on(tab)
  expect tab.is_visible("Paused") and is_red_round(tab, spot, 9.8) and is_uncovered(tab, spot)
}

test "after a join the ring is on its stretch and uncovered, and a darn shows on the line" {
  set_time_limit(2m)
  tab = open_game(has_touch_screen: true)
  play_moves(tab, reckless)
  tab.click("Join the yarn")
  var run = Run(0, reckless)
  run.join()
  replay = Replay(run)
  for (width, height) in usual_windows {
    tab.resize(width, height, pixel_ratio: 2.0)
    wait(80ms)
    spot = replay.stretch_on(tab)
    expect is_red_round(tab, spot, 9.8) and is_uncovered(tab, spot)
  }

  // The spindle hangs still, so the camera does too. These stretches are clear of the mark's glow.
  var lens = Camera { width: 1280.0, height: 800.0, margin: 200.0 }
  lens.look_at(replay.extras.focus, run.place.depth())
  hold(tab, "e", 1640ms)
  wait(1s)
  run.hold(darn, 1640)
  points = hanging.yarn_points(run.trip)
  stitched = [24, 25, 26, 27, 28, 29].filter(i => {
    stitch = lens.to_screen((points[i] + points[i + 1]) / 2.0 + at(0.0, 2.2))
    color_at(tab, "#stage", stitch.x, stitch.y) == wool.stitch_color
  })

  expect stitched == [27, 28, 29] and not run.trip.yarn.stretches[26].is_darned
}

test "once the camera has gone to a break, the tag says that it broke there" {
  set_time_limit(2m)
  tab = open_game(width: 1280, height: 800)
  play_moves(tab, reckless, then_wait: 1s)
  var replay = Replay(Run(0, ""))
  replay.play(reckless, reckless.size * 6 + 25)
  lens = replay.lens_on(tab)
  broken = replay.extras.wreck else panic("the yarn held")
  spot = mark.placement(broken.frayed_end(), replay.spindle_in(lens), lens)
  expect mark.caption(replay.run.trip, spot) == "Broke here · 72 g"

  // A test can't read a canvas's words, but it can see that the red tag is about as long as these.
  expect is_red_round(tab, spot.position, 9.8) and not is_red_round(tab, spot.position, 6.0)
  is_tag = [40.0, 110.0, 170.0].map(
    x => color_at(tab, "#stage", spot.position.x + x, spot.position.y - 8.0) == mark.color
  )
  expect is_tag == [true, true, false]
}
