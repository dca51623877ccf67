// Holding Darn in the real mills.
import ../testing/moves { hurried }
import ./descent { Controls, Descent, Event }
import ./mill { Mill }
import ./mills { plans }
import ./recording { controls_for, ticks_a_beat }
import ./spinner { climbing_pace, steady_pace, tick_ms }
import ./yarn { leader_size }

pub const darn = Controls { is_darning: true }

// A descent with its mill.
pub data Run { place: Mill, trip: Descent }

pub fn Run.new(number: Size, moves: Str) -> Run {
  place = Mill(plans[number])
  var run = Run { place, trip: Descent(place) }
  run.play(moves)
  run
}

pub fn Run.hold(edit self, controls: Controls, milliseconds: Int) {
  var events = List<Event>()
  for _ in 0..milliseconds / tick_ms { @trip.step(@place, controls, edit events) }
}

pub fn Run.play(edit self, moves: Str) {
  for move in moves.bytes { @hold(controls_for(move), ticks_a_beat * tick_ms) }
}

pub fn Run.join(edit self) { @trip.join(@place) }

// The marked stretch's strength, and how many whole tenths of a meter it is from the hook.
pub fn Run.mark(self) -> (Int, Int) {
  (@trip.yarn.strength(), @trip.yarn.length_before(@trip.yarn.weakest()) / 10)
}

pub fn Run.darns(self) -> Int { @trip.yarn.stretches.count(it => it.is_darned) }

fn Run.fleeces(self) -> List<Int> { @trip.yarn.stretches.map(it => Int(it.fleece)) }
fn Run.has_thin_yarn(self) -> Bool { @trip.yarn.stretches.any(it => it.is_thin()) }

test "presses of under 200 ms don't add up to a darn" {
  var run = Run(3, hurried)
  expect run.trip.yarn.unspun == 218 and run.mark() == (72, 34)
  before = run.fleeces()
  for _ in 0..5 {
    run.hold(darn, each(160, 196))
    run.hold(Controls {}, 40)
  }

  expect run.fleeces() == before
  run.hold(darn, 200)
  expect run.darns() == 1
}

test "a hold darns the weakest stretches in turn, and unpicking them gives all their fleece back" {
  var run = Run(3, hurried)
  run.hold(darn, 1100)
  expect (run.darns(), run.trip.yarn.unspun, run.mark()) == (5, 188, (72, 39))
  run.hold(darn, 10_000)
  expect (run.darns(), run.trip.yarn.unspun, run.mark()) == (38, 50, (180, 12))
  expect not run.has_thin_yarn() and run.trip.yarn.stretches.count(it => it.is_kinked()) == 1
  expect run.trip.hindrance() == :no_need
  run.hold(Controls { pace: climbing_pace }, 7000)
  expect run.trip.yarn.stretches.size == leader_size
  expect (run.darns(), run.trip.yarn.unspun, run.trip.yarn.collected) == (0, 460, 592)
}

test "a darn is paid for in full, or not made" {
  var run = Run(3, "2222222222222bbbb55555")
  expect run.trip.yarn.unspun == 29
  run.hold(darn, 10_000)
  expect (run.darns(), run.trip.yarn.unspun, run.mark()) == (8, 1, (126, 56))
  expect run.trip.yarn.marked().fleece == 7 and run.trip.hindrance() == :too_little_fleece
}

test "darns can use the very last of the fleece" {
  var run = Run(3, "222222222222bbbb55555")
  expect run.trip.yarn.unspun == 44
  run.hold(darn, 10_000)
  expect (run.darns(), run.trip.yarn.unspun) == (15, 0) and not run.has_thin_yarn()
}

// A minute's wait runs the spin down, so the yarn comes out loose.
pub fn loose_run(letting_out_ms: Int) -> Run {
  var run = Run(0, "")
  run.hold(Controls {}, 60_000)
  run.hold(Controls { pace: steady_pace }, letting_out_ms)
  run.hold(Controls {}, 4000)
  run
}

test "nothing is darned while the spin is under 40" {
  var run = loose_run(3000)
  expect run.mark() == (151, 25) and run.trip.yarn.marked().is_loose()
  expect 34.0 <= run.trip.spinner.spin < 35.0
  run.hold(darn, 300)
  expect run.darns() == 0 and run.trip.hindrance() == :low_spin
}

test "a stretch that's only loose is darned for no fleece" {
  var run = loose_run(4000)
  expect run.mark() == (151, 25) and run.trip.yarn.unspun == 632
  expect 52.0 <= run.trip.spinner.spin < 53.0
  at = run.trip.yarn.weakest()
  run.hold(darn, 300)
  expect run.trip.yarn.stretches[at].strength() == 180
  expect (run.darns(), run.trip.yarn.unspun, run.mark()) == (1, 632, (151, 26))
}

test "darned yarn bears the swing that snaps it undarned" {
  var bare = Run(0, "bbbbbbbb55"), darned = Run(0, "bbbbbbbb55")
  darned.hold(darn, 8000)
  bare.play("444444666666")
  darned.play("444444666666")
  expect bare.trip.outcome() == :snapped and darned.trip.outcome() == :underway
}
