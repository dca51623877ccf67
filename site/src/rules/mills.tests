import ./descent { Descent, Event }
import ./mill { Mill }
import ./recording

pub fn played(number: Size, moves: Str) -> Descent { played_in(plans[number], moves) }

pub fn played_in(plan: Plan, moves: Str) -> Descent {
  place = Mill(plan)
  var trip = Descent(place), events = List<Event>()
  while trip.outcome() == :underway and trip.ticks < (moves.size + 4) * recording.ticks_a_beat {
    trip.step(place, recording.controls_at(moves, trip.ticks), edit events)
  }

  trip
}

test "each mill's demo lands with every tuft and no kink, well inside par" {
  number = each(0..plans.size)
  trip = played(number, recording.demos[number])
  expect trip.outcome() == :landed and trip.tufts.is_empty()
  expect not trip.yarn.stretches.any(it => it.is_kinked())
  expect trip.seconds() * 1.5 < F64(plans[number].par_seconds)
}

test "no mill can be finished by only letting out yarn" {
  expect played(each(0..plans.size), "2".repeat(200)).outcome() != :landed
}

test "Thrift Mill has too little fleece for even yarn, even straight down" {
  place = Mill(thrift())

  // Even yarn takes one unit of fleece for each centimeter.
  all_fleece = Descent(place).yarn.collected + place.tufts.sum(it => Int(it.fleece))
  expect F64(all_fleece) < place.basket.y - mill.basket_depth / 2.0 - mill.hook_height
}
