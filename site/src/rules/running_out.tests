// Coming to the end of the fleece.
import ../testing/moves { rest }
import ../testing/run { Run }
import ./advice { advice_for }
import ./descent { Controls, Event }
import ./mill { Mill, Plan, Storey }
import ./mills { plans }
import ./spinner { fastest_pace, steady_pace, tick_ms }

const thrift = 3

test "running out of fleece leaves hurried yarn whole" {
  moves = each("bbbb2222222222cccccc", "bc2222222bbbbbb22222")
  expect Run(thrift, moves + "5" + rest).trip.outcome() == :underway
}

test "running out at a steady pace pulls no more than the 69 g that letting go does" {
  var run = Run(thrift, ""), events = List<Event>(), greatest = 0
  for _ in 0..7000 / tick_ms {
    events += run.tick(Controls { pace: steady_pace })
    if not events.any(it => it is :kinked) { greatest = max(greatest, run.trip.pull) }
  }

  expect greatest <= 69
  expect run.trip.spinner.pace == 0.0 and run.trip.yarn.unspun < 10
  expect not run.trip.yarn.stretches.any(it => it.is_thin())
  expect advice_for(run.trip, run.place).starts_with("Out of fleece")
}

// The greatest pull in six seconds of a bare shaft, with a key held for the first `held_ms`.
fn greatest_pull(fleece: u16, pace: F64, held_ms: Int) -> Int {
  shaft = Storey { name: "Shaft", machine: :loom, height: 3000.0, exit: 100.0 }
  place = Mill(Plan { ..plans[thrift], fleece, storeys: [shaft] })
  var run = Run.start_in(place), greatest = 0
  while run.trip.outcome() == :underway and run.trip.milliseconds() < 6000 {
    controls = Controls { pace: if run.trip.milliseconds() < held_ms { pace } else { 0.0 } }
    _ = run.tick(controls)
    greatest = max(greatest, run.trip.pull)
  }

  greatest
}

test "whatever the supply, running out pulls no harder than letting go" {
  pace = each(steady_pace, fastest_pace)
  letting_go = greatest_pull(1000, pace, 3000)
  for fleece in 10..400 by 3 { expect greatest_pull(u16(fleece), pace, 6000) <= letting_go }
}
