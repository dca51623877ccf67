// Holding Climb in the real mills.
import ./descent { Controls, Descent, Event }
import ./mill { Mill }
import ./mills { plans }
import ./recording { controls_for, demos, ticks_a_beat }
import ./spinner { climbing_pace, tick_ms }
import ./yarn { leader_size }

fn play(edit trip: Descent, place: Mill, moves: Str) {
  var events = List<Event>()
  for move in moves.bytes {
    for _ in 0..ticks_a_beat { trip.step(place, controls_for(move), edit events) }
  }
}

// This is 25 beats, or 6 seconds.
const hang = "5".repeat(25)

fn hanging_after(place: Mill, moves: Str) -> Descent {
  var trip = Descent(place)
  play(edit trip, place, moves + hang)
  trip
}

// Holds Climb alone, and returns whether that brought the spindle to the leader in time.
fn climbs_back(edit trip: Descent, place: Mill, within_ms: Int) -> Bool {
  var events = List<Event>()
  for _ in 0..within_ms / tick_ms {
    trip.step(place, Controls { pace: climbing_pace }, edit events)
    if trip.outcome() != :underway { return false }
    if trip.yarn.stretches.size == leader_size { return true }
  }

  false
}

test "Climb brings the spindle round the beam in Teasel Mill, and mends all the yarn" {
  place = Mill(plans[1])
  var trip = hanging_after(place, demos[1][..30])
  expect climbs_back(edit trip, place, 9600)
  expect trip.yarn.strength() == 198 and trip.yarn.unspun == trip.yarn.collected - 132
}

test "Climb brings the spindle up through two floors of Old Titan" {
  place = Mill(plans[4])
  var trip = hanging_after(place, demos[4][..90])
  expect climbs_back(edit trip, place, 14_500)
}

test "Climb mends the thinnest yarn in Thrift Mill" {
  place = Mill(plans[3])
  var trip = hanging_after(place, "bbbbbbbb")
  expect trip.yarn.strength() == 72
  expect climbs_back(edit trip, place, 5000)
  expect (trip.yarn.unspun, trip.yarn.collected) == (460, 592)
}
