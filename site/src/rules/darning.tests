// Holding Darn in the real mills.
import ../testing/moves { hurried }
import ../testing/run { Run, darn, loose_run }
import ./descent { Controls }
import ./spinner { climbing_pace }
import ./yarn { leader_size }

fn Run.fleeces(self) -> List<Int> { @trip.yarn.stretches.map(it => Int(it.fleece)) }
fn Run.has_thin_yarn(self) -> Bool { @trip.yarn.stretches.any(it => it.is_thin()) }

test "presses of under 200 ms don't add up to a darn" {
  var run = Run(3, hurried)
  expect run.trip.yarn.unspun == 218 and run.mark() == (72, 34)
  before = run.fleeces()
  for _ in 0..5 {
    run.hold(darn, each(160, 196))
    run.hold(Controls {}, 40)
  }

  expect run.fleeces() == before
  run.hold(darn, 200)
  expect run.darns() == 1
}

test "a hold darns the weakest stretches in turn, and unpicking them gives all their fleece back" {
  var run = Run(3, hurried)
  run.hold(darn, 1100)
  expect (run.darns(), run.trip.yarn.unspun, run.mark()) == (5, 188, (72, 39))
  run.hold(darn, 10_000)
  expect (run.darns(), run.trip.yarn.unspun, run.mark()) == (38, 50, (180, 12))
  expect not run.has_thin_yarn() and run.trip.yarn.stretches.count(it => it.is_kinked()) == 1
  expect run.trip.hindrance() == :no_need
  run.hold(Controls { pace: climbing_pace }, 7000)
  expect run.trip.yarn.stretches.size == leader_size
  expect (run.darns(), run.trip.yarn.unspun, run.trip.yarn.collected) == (0, 460, 592)
}

test "a darn is paid for in full, or not made" {
  var run = Run(3, "2222222222222bbbb55555")
  expect run.trip.yarn.unspun == 29
  run.hold(darn, 10_000)
  expect (run.darns(), run.trip.yarn.unspun, run.mark()) == (8, 1, (126, 56))
  expect run.trip.yarn.marked().fleece == 7 and run.trip.hindrance() == :too_little_fleece
}

test "darns can use the very last of the fleece" {
  var run = Run(3, "222222222222bbbb55555")
  expect run.trip.yarn.unspun == 44
  run.hold(darn, 10_000)
  expect (run.darns(), run.trip.yarn.unspun) == (15, 0) and not run.has_thin_yarn()
}

test "nothing is darned while the spin is under 40" {
  var run = loose_run(3000)
  expect run.mark() == (151, 25) and run.trip.yarn.marked().is_loose()
  expect 34.0 <= run.trip.spinner.spin < 35.0
  run.hold(darn, 300)
  expect run.darns() == 0 and run.trip.hindrance() == :low_spin
}

test "a stretch that's only loose is darned for no fleece" {
  var run = loose_run(4000)
  expect run.mark() == (151, 25) and run.trip.yarn.unspun == 632
  expect 52.0 <= run.trip.spinner.spin < 53.0
  at = run.trip.yarn.weakest()
  run.hold(darn, 300)
  expect run.trip.yarn.stretches[at].strength() == 180
  expect (run.darns(), run.trip.yarn.unspun, run.mark()) == (1, 632, (151, 26))
}

test "darned yarn bears the swing that snaps it undarned" {
  var bare = Run(0, "bbbbbbbb55"), darned = Run(0, "bbbbbbbb55")
  darned.hold(darn, 8000)
  bare.play("444444666666")
  darned.play("444444666666")
  expect bare.trip.outcome() == :snapped and darned.trip.outcome() == :underway
}
