// However the yarn lies, the mark is on the right part of it.
import random
import test_tabs { wait }
import ../rules/mills { plans }
import ../rules/recording
import ../testing/canvas { is_red_round, is_uncovered }
import ../testing/moves { random_presses }
import ../testing/playing { open_game, play_moves }
import ../testing/replay { Replay }
import ../testing/run { Run }
import ./mark { marked_point }
import ./wreck { Wreck }

// How far the middle of the oldest of the weakest stretches is along the line, worked out afresh.
fn distance_to_weakest(trip: Descent) -> F64 {
  stretches = trip.yarn.stretches
  least = stretches.map(it => it.strength()).min()
  var from = 0.0
  for it in stretches {
    to = from + (if it.twist >= 150 { 3.0 } else { 10.0 })
    if it.strength() == least {
      return (min(from, trip.line_length()) + min(to, trip.line_length())) / 2.0
    }

    from = to
  }

  panic("no stretch is the weakest")
}

fn slack_in(trip: Descent) -> F64 { trip.line_length() - trip.route.length() }
fn held_by_pegs(trip: Descent) -> F64 { trip.route.length() - trip.route.free_length() }

test "however the yarn lies, the marked point is as far along it as its weakest stretch" (
  seed: u16,
) {
  var rng = random.new(seed)
  number = rng.below(plans.size)
  moves = recording.demos[number][..rng.below(30)] + random_presses(4, edit rng, among: "134568ac")
  var replay = Replay(Run(number, ""))
  for _ in 0..moves.size {
    replay.play(moves, 6)
    trip = replay.run.trip
    points = yarn_points(trip)
    expect (points[0] - replay.run.place.hook()).length() < 0.01
    expect (points[points.size - 1] - trip.spindle.position).length() < 0.01

    // A stretch is drawn straight, so its middle cuts a little inside a peg's curve.
    point = marked_point(trip, points)
    distance = distance_to_weakest(trip)
    if slack_in(trip) <= 0.0 {
      along = distance / trip.line_length() * trip.route.length()
      expect (point - trip.route.point_at(along)).length() < 2.0
    } else if distance + 5.0 <= held_by_pegs(trip) {
      expect (point - trip.route.point_at(distance)).length() < 2.0
    } else {
      // Slack yarn bellies out sideways, and is shared evenly between the pivot and the spindle.
      share = (distance - held_by_pegs(trip)) / (trip.line_length() - held_by_pegs(trip))
      ahead = (point - trip.route.pivot()).dot(trip.route.direction())
      expect ahead.is_near(share * trip.route.free_length(), 3.0)
    }

    // A break moves the mark only from the middle of its stretch to the foot.
    if trip.outcome() == :snapped {
      expect (Wreck(trip).frayed_end() - point).length() < 8.0
      return
    }
  }
}

table Lie | mill: Size | moves: Str {
  wrapped | 1          | "222222211133331111bb"
  slack   | 4          | "555aaaaaabbbb666666"
  kinked  | 1          | "222224444442b11111"
  snapped | 2          | "333aaaaaaccc"
}

fn Lie.describes(self, trip: Descent) -> Bool {
  match self {
    :wrapped => trip.route.pegs_caught() >= 2 and distance_to_weakest(trip) > held_by_pegs(trip)
    :slack => slack_in(trip) > 50.0 and distance_to_weakest(trip) > held_by_pegs(trip)
    :kinked => trip.yarn.stretches[..trip.yarn.weakest()].count(it => it.is_kinked()) >= 3
    :snapped => trip.outcome() == :snapped
  }
}

test "the ring is on its stretch and uncovered, on wrapped, slack, kinked or snapped yarn"
    with test_tabs {
  set_time_limit(3m)
  lie = each(Lie.all)
  tab = open_game(mill: plans[lie.mill].name)
  play_moves(tab, lie.moves, then_wait: 0s)

  // Pausing holds the yarn still. A wreck can't be paused, so it goes on settling frame by frame.
  tab.press("p")
  var replay = Replay(Run(lie.mill, ""))
  replay.play(lie.moves, lie.moves.size * 6)
  expect lie.describes(replay.run.trip)
  for (width, height, ratio) in [
    (320, 568, 1.0), (390, 844, 3.0), (568, 320, 2.0), (1280, 800, 1.0),
  ] {
    tab.resize(width, height, pixel_ratio: ratio)
    wait(40ms)
    if lie == :snapped { replay.play(lie.moves, 1) }
    spot = replay.stretch_on(tab)
    expect is_red_round(tab, spot, 9.8) and not is_red_round(tab, spot, 6.0)
    expect is_uncovered(tab, spot)
  }
}
