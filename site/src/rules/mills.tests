import random
import ../testing/moves { rest, wild_moves }
import ../testing/run { Run }
import ./descent { Descent }
import ./mill { Mill }
import ./recording

test "each mill's demo lands with every tuft and no kink, well inside par" {
  number = each(0..plans.size)
  trip = Run(number, recording.demos[number] + rest).trip
  expect trip.outcome() == :landed and trip.tufts.is_empty()
  expect not trip.yarn.stretches.any(it => it.is_kinked())
  expect trip.seconds() * 1.5 < F64(plans[number].par_seconds)
}

test "no mill can be finished by only letting out yarn" {
  expect Run(each(0..plans.size), "2".repeat(200) + rest).trip.outcome() != :landed
}

test "Thrift Mill has too little fleece for even yarn, even straight down" {
  place = Mill(thrift())

  // Even yarn takes one unit of fleece for each centimeter.
  all_fleece = Descent(place).yarn.collected + place.tufts.sum(it => Int(it.fleece))
  expect F64(all_fleece) < place.basket.y - mill.basket_depth / 2.0 - mill.hook_height
}

test "wild play in any mill leaves the spindle indoors, and the yarn clear of everything" (
  seed: u16,
) {
  var rng = random.new(seed)
  number = rng.below(plans.size)
  place = Mill(plans[number])
  trip = Run(number, wild_moves(number, 10, edit rng) + rest).trip
  expect 0.0 < trip.spindle.position.x < mill.width
    and 0.0 < trip.spindle.position.y < place.depth()
  for share in 0..=300 {
    point = trip.route.point_at(trip.route.length() * F64(share) / 300.0)
    expect place.solids.all(
      it => (point - point.nearest_on(it.from, it.to)).length() > it.radius - 1.0
    )
  }
}

// These figures were taken before yarn could be repaired. Each is a sum over 100 wild descents.
test "a descent without repairs plays as it always has" {
  set_time_limit(2m)
  var rng = random.new(7), trips = List<Descent>()
  for _ in 0..100 {
    number = rng.below(plans.size)
    trips.push(Run(number, wild_moves(number, 10, edit rng) + rest).trip)
  }

  expect [
    trips.count(it => it.outcome() == :snapped),
    trips.sum(it => it.ticks),
    trips.sum(it => it.pull),
    trips.sum(it => it.yarn.unspun),
    trips.sum(it => it.yarn.stretches.sum(made => made.twist)),
    trips.sum(it => it.watch.escapes.size),
    trips.sum(it => it.spindle.position.x.to_int_clamped(0, 9999)),
  ] == [26, 564_627, 4385, 59_586, 1_005_278, 51, 37_335]
}
