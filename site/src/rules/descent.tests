import ./mill { Plan, Solid, Storey }
import ./spinner { climbing_pace, fastest_pace, steady_pace }

// One tall room, with the hook in the middle of its ceiling.
fn hall(basket: F64 = 100.0, solids: List<Solid> = [], tufts: List<Tuft> = []) -> Mill {
  storey = Storey { name: "Hall", machine: :loom, height: 700.0, exit: basket, solids, tufts }
  Mill(Plan {
    name: "Test",
    about: "",
    hook: 400.0,
    fleece: 800,
    par_seconds: 9,
    storeys: [storey],
  })
}

fn Descent.hold(edit self, place: Mill, pace: F64, milliseconds: Int) {
  var events = List<Event>()
  for _ in 0..milliseconds / spinner.tick_ms { @step(place, Controls { pace }, edit events) }
}

// Pushes whichever way the spindle is going, as a child does on a swing.
fn Descent.pump(edit self, place: Mill, milliseconds: Int) {
  var events = List<Event>()
  for _ in 0..milliseconds / spinner.tick_ms {
    @step(place, Controls { push: 1.0.copysign(@spindle.velocity.x) }, edit events)
  }
}

test "letting out yarn over the basket lands in it, and stops the clock" {
  place = hall(basket: 400.0)
  var trip = Descent(place)
  trip.hold(place, steady_pace, 9000)
  expect trip.outcome() == :landed and 4700 < trip.milliseconds() < 5000
}

test "a tuft is gathered once, and one that's out of reach stays" {
  near = Tuft { position: at(440.0, 300.0), fleece: 70, dye: :woad }
  far = Tuft { position: at(470.0, 300.0), fleece: 900, dye: :moss }
  place = hall(tufts: [far, near])
  var trip = Descent(place)
  trip.hold(place, steady_pace, 3000)
  expect trip.yarn.collected == 132 + 800 + 70 and trip.tufts == [far]
}

test "a swing that even yarn bears snaps hurried yarn, at its thinnest" {
  place = hall()
  var steady = Descent(place), hurried = Descent(place)
  steady.hold(place, steady_pace, 1700)
  steady.pump(place, 6000)
  expect steady.outcome() == :underway

  hurried.hold(place, fastest_pace, 1200)
  hurried.hold(place, 0.0, 500)
  expect hurried.outcome() == :underway
  hurried.pump(place, 6000)
  snap = hurried.yarn.snap else panic("it held")
  expect hurried.yarn.stretches[snap.at].fleece == hurried.yarn.stretches.map(it => it.fleece).min()
}

test "the thinnest yarn bears a stop, and can be climbed and unpicked" {
  place = hall()
  var trip = Descent(place)
  trip.hold(place, fastest_pace, 1900)
  trip.hold(place, 0.0, 1500)
  expect trip.yarn.strength() == 72
  trip.hold(place, climbing_pace, 5000)
  expect trip.outcome() == :underway and trip.yarn.strength() == 198
}

test "sliding down a beam gives spin, and lying on the floor takes it and makes no yarn" {
  post = Solid { material: :beam, from: at(435.0, 300.0), to: at(435.0, 500.0), radius: 14.0 }
  place = hall(solids: [post])
  var trip = Descent(place)
  trip.hold(place, steady_pace, 1000)
  expect trip.spinner.spin < 70.0
  trip.hold(place, steady_pace, 2300)
  expect trip.spinner.spin > 75.0
  trip.hold(place, steady_pace, 9000)
  expect trip.spinner.spin == 0.0 and trip.line_length() < 660.0
}

type Move {
  push: Int where -1 <= it <= 1,
  pace: Int where -1 <= it <= 2,
  tenths: Int where 1 <= it <= 12,
}

test "however it's played, the yarn never passes through anything" (moves: [Move; 12]) {
  bar = Solid { material: :beam, from: at(480.0, 260.0), to: at(640.0, 300.0), radius: 14.0 }
  disc = Solid { material: :iron, from: at(330.0, 240.0), to: at(330.0, 240.0), radius: 18.0 }
  place = hall(solids: [bar, disc])
  var trip = Descent(place), events = List<Event>()
  for move in moves {
    controls = Controls { push: F64(move.push), pace: F64(move.pace) * -climbing_pace }
    for _ in 0..move.tenths * 25 { trip.step(place, controls, edit events) }
    for percent in 0..=100 {
      point = trip.route.point_at(trip.route.length() * F64(percent) / 100.0)
      for solid in place.solids {
        expect (point - point.nearest_on(solid.from, solid.to)).length() > solid.radius - 1.0
      }
    }
  }
}

// The claims say that yarn only goes while the line is shortening. This ties that to the controls.
test "a player who never climbs never loses a stretch" (moves: [Move; 8]) {
  place = hall()
  var trip = Descent(place), events = List<Event>()
  for move in moves {
    controls = Controls { push: F64(move.push), pace: F64(move.pace + 1) * fastest_pace / 3.0 }
    for _ in 0..move.tenths * 25 {
      before = trip.yarn.stretches.size
      trip.step(place, controls, edit events)
      expect trip.yarn.stretches.size >= before
    }
  }
}

// Braking takes the pull on the thinnest yarn, which holds 72 g, past 62 g. The later that starts,
// the sooner the basket cuts it short.
test "a close call that ends in the basket counts, even if it only began on landing" {
  place = hall(basket: 400.0)
  var close_for = Set<Int>()
  for hurry_ms in 2300..2560 by 4 {
    var trip = Descent(place), events = List<Event>(), close_pulls = List<Int>()
    trip.hold(place, fastest_pace, hurry_ms)
    for _ in 0..100 {
      if trip.outcome() != :underway { break }
      trip.step(place, Controls {}, edit events)
      if trip.pull >= 62 { close_pulls.push(trip.pull) }
    }

    if trip.outcome() != :landed { continue }
    close_for.add(close_pulls.size)
    expect trip.watch.escapes.map(it => (it.pull, it.strength))
      == if close_pulls.max() is some(worst) { [(worst, 72)] } else { [] }
    expect events.count(it => it is :escaped(_)) == trip.watch.escapes.size
  }

  // Some landings had no close call, one had a single tick of it, and the rest had longer ones.
  expect close_for.has(0) and close_for.has(1) and close_for.size > 20
}

test "Climb slows for the pull and for a swing, but not for rising, and waits at 128 g on 180 g" {
  place = hall()
  var even = Descent(place)
  even.hold(place, steady_pace, 1000)
  expect even.yarn.strength() == 180
  paces = [(50, at(0.0, -300.0)), (50, at(-300.5, 0.0)), (89, Vector {}), (128, Vector {})].map(
    ((pull, velocity)) => Descent {
      ..even,
      pull,
      spindle: Spindle { ..even.spindle, velocity },
    }.possible_pace(-130.0)
  )
  expect paces == [-130.0, -65.0, -65.0, 0.0]
}

test "holding Climb under a slot that's too narrow doesn't break even yarn, and it resumes once free" {
  var trip = Descent(hall())
  trip.hold(hall(), steady_pace, 2000)
  trip.hold(hall(), 0.0, 1000)

  // The yarn runs between these rollers. The spindle starts right under them, or has a run at them.
  height = each(19.0, 25.0, 40.0, 120.0)
  rollers = [at(-24.0, -height), at(24.0, -height)].map(offset => {
    center = trip.spindle.position + offset
    Solid { material: :iron, from: center, to: center, radius: 14.0 }
  })

  trip.hold(hall(solids: rollers), climbing_pace, 5000)
  expect trip.outcome() == :underway and trip.pull >= 128 and trip.spinner.pace == 0.0
  trip.hold(hall(), climbing_pace, 4000)
  expect trip.outcome() == :underway and trip.yarn.stretches.size == yarn.leader_size
}
