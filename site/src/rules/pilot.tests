// Searches for a clean way down a mill, by trying the few long presses that a person would. If a
// change spoils a recording, point the test at the bottom at that mill, with 5,000 tries, and run
// it with --optimized to find a new one.
import random { Rng }
import ../testing/run { Run }
import ./descent { Descent }
import ./mill { Mill, Plan }
import ./mills { plans }

type Steering = pump | brake | left | right | straight

data Attempt { run: Run, recording: Text = "", presses: Int = 0 }

// A trip that gathers every tuft, makes no kink, and keeps the yarn at least this strong. Each tuft
// and each hatch is a stage, and the best attempts at one stage go on to the next.
fn find_recording(plan: Plan, least_strength: Int, tries: Int) -> Text? {
  place = Mill(plan)
  var rng = random.new(1)
  var best: List<Attempt> = [Attempt { run: Run.start_in(place) }]
  for _ in 0..place.rooms.size + place.tufts.size {
    var found = List<Attempt>()
    for _ in 0..tries {
      if try_stage(try rng.choice(best), least_strength, edit rng) is some(attempt) {
        found.push(attempt)
      }
    }

    found.sort_by(it => -merit(it))
    found.truncate(60)
    best = found
  }

  best.first()?.recording
}

fn try_stage(take from: Attempt, least_strength: Int, edit rng: Rng) -> Attempt? {
  var attempt = from
  stage = progress(attempt.run)
  for _ in 0..6 {
    steering = Steering.all[try rng.weighted([5.0, 1.0, 1.0, 1.0, 1.0])]
    row = ["456", "123", "789", "abc"][try rng.weighted([4.0, 5.0, 0.5, 2.0])]
    attempt.presses += 1
    for _ in 0..rng.between(2, if row == "456" { 30 } else if row == "abc" { 4 } else { 10 }) {
      column = column_for(steering, attempt.run.trip)
      move = row[column..column + 1]
      attempt.run.play(move)
      attempt.recording.add(move)
      if not is_clean(attempt.run, least_strength) { return none }
      if progress(attempt.run) > stage { return attempt }
    }
  }

  none
}

fn column_for(steering: Steering, trip: Descent) -> Size {
  forward = if trip.spindle.velocity.x < 0.0 { 0 } else { 2 }
  match steering {
    :pump => forward
    :brake => 2 - forward
    :left => 0
    :straight => 1
    :right => 2
  }
}

fn is_clean(run: Run, least_strength: Int) -> Bool {
  Run { place, trip } = run
  room = place.room_at(trip.spindle.position.y)
  trip.outcome() != :snapped
    and trip.yarn.strength() >= least_strength
    and not trip.yarn.stretches.any(it => it.is_kinked())
    and trip.tufts.all(it => place.room_at(it.position.y) >= room and trip.outcome() != :landed)
}

fn merit(attempt: Attempt) -> Int {
  trip = attempt.run.trip
  trip.spinner.spin.to_int_clamped(0, 70)
    + trip.yarn.unspun / 15
    - trip.milliseconds() / 400
    - attempt.presses
}

fn progress(run: Run) -> Int {
  Run { place, trip } = run
  landed = if trip.outcome() == :landed { 1 } else { 0 }
  place.room_at(trip.spindle.position.y) + place.tufts.size - trip.tufts.size + landed
}

test "a few hundred blind tries at each stage are enough for the first mill" {
  found = find_recording(plans[0], 140, 200)
  expect found is not none
}
