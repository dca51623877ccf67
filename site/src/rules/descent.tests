import ../testing/run { Run }
import ./mill { Plan, Solid, Storey }
import ./spinner { climbing_pace, fastest_pace, steady_pace }

// One tall room, with the hook in the middle of its ceiling.
fn hall(basket: F64 = 100.0, solids: List<Solid> = [], tufts: List<Tuft> = []) -> Mill {
  storey = Storey { name: "Hall", machine: :loom, height: 700.0, exit: basket, solids, tufts }
  Mill(Plan {
    name: "Test",
    about: "",
    hook: 400.0,
    fleece: 800,
    par_seconds: 9,
    storeys: [storey],
  })
}

const let_out = Controls { pace: steady_pace }
const hurry = Controls { pace: fastest_pace }
const climb_up = Controls { pace: climbing_pace }

// Pushes whichever way the spindle is going, as a child does on a swing.
fn Run.pump(edit self, milliseconds: Int) {
  for _ in 0..milliseconds / spinner.tick_ms {
    _ = @tick(Controls { push: 1.0.copysign(@trip.spindle.velocity.x) })
  }
}

test "letting out yarn over the basket lands in it, and stops the clock" {
  var run = Run.start_in(hall(basket: 400.0))
  run.hold(let_out, 9000)
  expect run.trip.outcome() == :landed and 4700 < run.trip.milliseconds() < 5000
}

test "a tuft is gathered once, and one that's out of reach stays" {
  near = Tuft { position: at(440.0, 300.0), fleece: 70, dye: :woad }
  far = Tuft { position: at(470.0, 300.0), fleece: 900, dye: :moss }
  var run = Run.start_in(hall(tufts: [far, near]))
  run.hold(let_out, 3000)
  expect run.trip.yarn.collected == 132 + 800 + 70 and run.trip.tufts == [far]
}

test "a swing that even yarn bears snaps hurried yarn, at its thinnest" {
  place = hall()
  var steady = Run.start_in(place), hurried = Run.start_in(place)
  steady.hold(let_out, 1700)
  steady.pump(6000)
  expect steady.trip.outcome() == :underway

  hurried.hold(hurry, 1200)
  hurried.hold(Controls {}, 500)
  expect hurried.trip.outcome() == :underway
  hurried.pump(6000)
  snap = hurried.trip.yarn.snap else panic("it held")
  expect hurried.trip.yarn.stretches[snap.at].fleece
    == hurried.trip.yarn.stretches.map(it => it.fleece).min()
}

test "the thinnest yarn bears a stop, and can be climbed and unpicked" {
  var run = Run.start_in(hall())
  run.hold(hurry, 1900)
  run.hold(Controls {}, 1500)
  expect run.trip.yarn.strength() == 72
  run.hold(climb_up, 5000)
  expect run.trip.outcome() == :underway and run.trip.yarn.strength() == 198
}

test "sliding down a beam gives spin, and lying on the floor takes it and makes no yarn" {
  post = Solid { material: :beam, from: at(435.0, 300.0), to: at(435.0, 500.0), radius: 14.0 }
  var run = Run.start_in(hall(solids: [post]))
  run.hold(let_out, 1000)
  expect run.trip.spinner.spin < 70.0
  run.hold(let_out, 2300)
  expect run.trip.spinner.spin > 75.0
  run.hold(let_out, 9000)
  expect run.trip.spinner.spin == 0.0 and run.trip.line_length() < 660.0
}

type Move {
  push: Int where -1 <= it <= 1,
  pace: Int where -1 <= it <= 2,
  tenths: Int where 1 <= it <= 12,
}

test "however it's played, the yarn never passes through anything" (moves: [Move; 12]) {
  bar = Solid { material: :beam, from: at(480.0, 260.0), to: at(640.0, 300.0), radius: 14.0 }
  disc = Solid { material: :iron, from: at(330.0, 240.0), to: at(330.0, 240.0), radius: 18.0 }
  var run = Run.start_in(hall(solids: [bar, disc]))
  for move in moves {
    controls = Controls { push: F64(move.push), pace: F64(move.pace) * -climbing_pace }
    for _ in 0..move.tenths * 25 { _ = run.tick(controls) }
    for percent in 0..=100 {
      point = run.trip.route.point_at(run.trip.route.length() * F64(percent) / 100.0)
      for solid in run.place.solids {
        expect (point - point.nearest_on(solid.from, solid.to)).length() > solid.radius - 1.0
      }
    }
  }
}

// The claims say that yarn only goes while the line is shortening. This ties that to the controls.
test "a player who never climbs never loses a stretch" (moves: [Move; 8]) {
  var run = Run.start_in(hall())
  for move in moves {
    controls = Controls { push: F64(move.push), pace: F64(move.pace + 1) * fastest_pace / 3.0 }
    for _ in 0..move.tenths * 25 {
      before = run.trip.yarn.stretches.size
      _ = run.tick(controls)
      expect run.trip.yarn.stretches.size >= before
    }
  }
}

// Braking takes the pull on the thinnest yarn, which holds 72 g, past 62 g. The later that starts,
// the sooner the basket cuts it short.
test "a close call that ends in the basket counts, even if it only began on landing" {
  place = hall(basket: 400.0)
  var close_for = Set<Int>()
  for hurry_ms in 2300..2560 by 4 {
    var run = Run.start_in(place), events = List<Event>(), close_pulls = List<Int>()
    run.hold(hurry, hurry_ms)
    for _ in 0..100 {
      if run.trip.outcome() != :underway { break }
      events += run.tick(Controls {})
      if run.trip.pull >= 62 { close_pulls.push(run.trip.pull) }
    }

    if run.trip.outcome() != :landed { continue }
    close_for.add(close_pulls.size)
    expect run.trip.watch.escapes.map(it => (it.pull, it.strength))
      == if close_pulls.max() is some(worst) { [(worst, 72)] } else { [] }
    expect events.count(it => it is :escaped(_)) == run.trip.watch.escapes.size
  }

  // Some landings had no close call, one had a single tick of it, and the rest had longer ones.
  expect close_for.has(0) and close_for.has(1) and close_for.size > 20
}

test "Climb slows for the pull and for a swing, but not for rising, and waits at 128 g on 180 g" {
  var run = Run.start_in(hall())
  run.hold(let_out, 1000)
  even = run.trip
  expect even.yarn.strength() == 180
  paces = [(50, at(0.0, -300.0)), (50, at(-300.5, 0.0)), (89, Vector {}), (128, Vector {})].map(
    ((pull, velocity)) => Descent {
      ..even,
      pull,
      spindle: Spindle { ..even.spindle, velocity },
    }.possible_pace(-130.0)
  )
  expect paces == [-130.0, -65.0, -65.0, 0.0]
}

test "holding Climb under a slot that's too narrow doesn't break even yarn, and it resumes once free" {
  var run = Run.start_in(hall())
  run.hold(let_out, 2000)
  run.hold(Controls {}, 1000)

  // The yarn runs between these rollers. The spindle starts right under them, or has a run at them.
  height = each(19.0, 25.0, 40.0, 120.0)
  rollers = [at(-24.0, -height), at(24.0, -height)].map(offset => {
    center = run.trip.spindle.position + offset
    Solid { material: :iron, from: center, to: center, radius: 14.0 }
  })

  run.place = hall(solids: rollers)
  run.hold(climb_up, 5000)
  expect run.trip.outcome() == :underway and run.trip.pull >= 128 and run.trip.spinner.pace == 0.0
  run.place = hall()
  run.hold(climb_up, 4000)
  expect run.trip.outcome() == :underway and run.trip.yarn.stretches.size == yarn.leader_size
}
