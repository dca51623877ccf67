// Holding Climb in the real mills.
import random
import ../testing/moves { random_presses }
import ../testing/run { Run }
import ./descent { Controls, Descent }
import ./mills { plans }
import ./recording { demos }
import ./spinner { climbing_pace, tick_ms }
import ./yarn { leader_size }

// This is 25 beats, or 6 seconds.
const hang = "5".repeat(25)

// Holds Climb alone, and returns whether that brought the spindle to the leader in time.
fn Run.climbs_back(edit self, within_ms: Int) -> Bool {
  for _ in 0..within_ms / tick_ms {
    _ = @tick(Controls { pace: climbing_pace })
    if @trip.outcome() != :underway { return false }
    if @trip.yarn.stretches.size == leader_size { return true }
  }

  false
}

test "Climb brings the spindle round the beam in Teasel Mill, and mends all the yarn" {
  var run = Run(1, demos[1][..30] + hang)
  expect run.climbs_back(9600)
  expect run.trip.yarn.strength() == 198 and run.trip.yarn.unspun == run.trip.yarn.collected - 132
}

test "Climb brings the spindle up through two floors of Old Titan" {
  var run = Run(4, demos[4][..90] + hang)
  expect run.climbs_back(14_500)
}

test "Climb mends the thinnest yarn in Thrift Mill" {
  var run = Run(3, "bbbbbbbb" + hang)
  expect run.trip.yarn.strength() == 72
  expect run.climbs_back(5000)
  expect (run.trip.yarn.unspun, run.trip.yarn.collected) == (460, 592)
}

// Sound yarn has 1.25 s for each meter.
fn time_allowed(trip: Descent) -> Int { trip.yarn.length() * 25 / 2 }

fn is_sound(trip: Descent) -> Bool { trip.yarn.strength() >= 180 }

// These two lose their way partway down, and so reach places that the demos don't.
const stray_gale =
  "3333311144411133331111113333379441111333133333333311133666333111133333311111333399711111"
    + "1131111131131313111111146666666133311"

const stray_titan =
  "6666644446633331144446663333311332223333333333444444466666444444111111111444446664444333"
    + "3312222222229977777113333222233311111333113131133333644411222222233331111336666444446633"
    + "333333311111111"

test "from a hang after any move of a demo, sound yarn gets back in time, and most weaker yarn does" {
  set_time_limit(5m)
  (number, moves) = each(
    (0, demos[0]),
    (1, demos[1]),
    (2, demos[2]),
    (3, demos[3]),
    (4, demos[4]),
    (2, stray_gale),
    (4, stray_titan),
  )
  var demo = Run(number, ""), weak = 0, weak_back = 0
  for beat in 0..moves.size {
    demo.play(moves[beat..beat + 1])
    var run = copy demo
    run.play(hang)
    if run.trip.outcome() != :underway { continue }
    if is_sound(run.trip) {
      limit = time_allowed(run.trip)
      expect run.climbs_back(limit)
    } else {
      weak += 1
      if run.climbs_back(120_000) { weak_back += 1 }
    }
  }

  expect weak_back * 5 >= weak * 4
}

test "from a hang after straying from a demo, sound yarn gets back in time" {
  set_time_limit(2m)
  var rng = random.new(1), climbs = 0
  for _ in 0..200 {
    number = rng.below(plans.size)
    moves = demos[number][..rng.below(demos[number].size)]
      + random_presses(3, edit rng, among: "123456", most_beats: 6)
    var run = Run(number, moves + hang)
    if run.trip.outcome() != :underway or not is_sound(run.trip) { continue }
    limit = time_allowed(run.trip)
    expect run.climbs_back(limit)
    climbs += 1
  }

  expect climbs > 100
}

test "Climb is no shield against a wild swing, which breaks the yarn at its usual strength" {
  var run = Run(0, "bbbbbbbb554444446")
  expect run.trip.outcome() == :underway
  run.play(each("888", "999"))
  expect run.trip.outcome() == :snapped and run.trip.yarn.strength() == 72 and run.trip.pull > 72
}

test pace_percent {
  50, 180, 0   => 100
  89, 180, 0   => 50
  127, 180, 0  => 2
  128, 180, 0  => 0
  50, 180, 300 => 50
  89, 180, 300 => 25
  63, 72, 0    => 2
  64, 72, 0    => 0
  0, 32, 0     => 100
}
