import math { pi, tau }
import random
import ../testing/moves { rest, wild_moves }
import ../testing/run { Run }
import ./mills { plans }

fn gap_to_solids(place: Mill, point: Vector) -> F64 {
  var gap = mill.width
  for it in place.solids {
    gap = min(gap, (point - point.nearest_on(it.from, it.to)).length() - it.radius)
  }

  gap
}

// The spindle's radius is 16 cm, and it brushes a beam that's within 12 cm of that.
fn is_clear(place: Mill, point: Vector) -> Bool {
  gap_to_solids(place, point) > 28.0 and place.wind_at(point.y, 0.0) == 0.0
}

test "a floor has a perch once the spindle is more than a meter below its middle" {
  place = Mill(plans[0])
  depths = [400.0, 480.0, 480.1].map(y => {
    position = at(400.0, y)
    perches(place, position, Route(place.hook(), position)).map(it => it.position)
  })

  expect depths == [[], [], [at(400.0, 425.0)]]
}

// Yarn can only hang from the hook or from one side of a peg, and needs a clear drop from there.
test "wherever yarn could hang through a hatch of any mill, the spindle would be clear" {
  place = Mill(plans[each(0..plans.size)])
  var pivots: List<Vector> = [place.hook()]
  for peg in place.pegs {
    for side in [-1.0, 1.0] { pivots.push(peg.center + at(side * peg.radius, 0.0)) }
  }

  for room in place.rooms[..place.rooms.size - 1] {
    var drops = 0
    for pivot in pivots.filter(it => it.y <= room.bottom() and 0.0 < it.x < mill.width) {
      end = at(pivot.x, room.bottom() + hanging_depth)
      drop = List.filled_by(200, i => pivot + (end - pivot) * (F64(i) / 200.0))
      if drop.any(it => gap_to_solids(place, it) < -0.1) { continue }
      expect is_clear(place, end)
      drops += 1
    }

    expect drops >= 2
  }
}

// How far a route turns round a point before it comes down to a height, in radians. If it went the
// other side of that point, this would differ by a whole turn.
fn winding(route: Route, point: Vector, height: F64) -> F64 {
  var total = 0.0, distance = 0.0
  while route.point_at(distance).y < height {
    (from, to) = (route.point_at(distance) - point, route.point_at(distance + 5.0) - point)
    total += (to.angle() - from.angle() + pi).floor_mod(tau) - pi
    distance += 5.0
  }

  total
}

test "after wild play, each perch is plumb and clear, and its yarn keeps its way" (seed: u16) {
  set_time_limit(2m)
  var rng = random.new(seed)
  number = rng.below(plans.size)
  place = Mill(plans[number])
  trip = Run(number, wild_moves(number, 6, edit rng) + rest).trip
  found = perches(place, trip.spindle.position, trip.route).reversed()
  expect found.size == place.room_at(trip.spindle.position.y - 100.0)
  for i, perch in found {
    floor = place.rooms[i].bottom()
    expect 40.0 <= perch.position.y - floor <= 100.0
    expect is_clear(place, perch.position) and perch.route.direction().y > 0.999_999
    expect (perch.route.point_at(perch.route.length()) - perch.position).length() < 0.01
    for share in 0..=200 {
      point = perch.route.point_at(perch.route.length() * F64(share) / 200.0)
      expect gap_to_solids(place, point) > -1.0
    }

    for peg in place.pegs.filter(it => it.center.y <= floor and 0.0 < it.center.x < mill.width) {
      expect winding(perch.route, peg.center, floor)
        .is_near(winding(trip.route, peg.center, floor), pi)
    }
  }
}
