import ./vector { at }

// Carries the spindle through the stops in small moves, from a hook at the origin.
fn carried(stops: [Vector], pegs: [Peg]) -> Route {
  var route = Route(Vector {}, stops[0])
  for i in 1..stops.size {
    for step in 1..=400 {
      route.follow(stops[i - 1] + (stops[i] - stops[i - 1]) * (F64(step) / 400.0), pegs)
    }
  }

  route
}

fn is_at(point: Vector, x: F64, y: F64) -> Bool { (point - at(x, y)).length() < 0.01 }

test "with nothing in the way, the route is straight" {
  route = carried([at(0.0, 100.0), at(300.0, 400.0)], [])
  expect route.length().is_near(500.0, 0.01)
  expect is_at(route.point_at(250.0), 150.0, 200.0)
}

test "yarn that's carried over a peg hangs from its far side" {
  side = each(-1.0, 1.0)
  peg = Peg { center: at(200.0 * side, 20.0), radius: 20.0 }
  route = carried([at(0.0, -50.0), at(300.0 * side, -50.0), at(220.0 * side, 120.0)], [peg])
  expect route.length().is_near(200.0 + 10.0 * pi + 100.0, 0.01)
  expect is_at(route.pivot(), 220.0 * side, 20.0)
  expect is_at(route.point_at(200.0), 200.0 * side, 0.0)
}

test "yarn can wind right round a peg, and comes off it the way that it went on" {
  peg = Peg { center: at(200.0, 20.0), radius: 20.0 }
  out = [
    at(0.0, -50.0), at(300.0, -50.0), at(300.0, 120.0), at(100.0, 120.0), at(100.0, -50.0),
    at(300.0, -50.0), at(220.0, 120.0),
  ]
  expect carried(out, [peg]).length().is_near(200.0 + 50.0 * pi + 100.0, 0.01)

  back = carried(out + out.reversed(), [peg])
  expect back.pegs_caught() == 0 and back.length().is_near(50.0, 0.01)
}

test "yarn goes round both ends of a board, and catches only once where two pegs coincide" {
  near = Peg { center: at(100.0, 10.0), radius: 10.0 }
  far = Peg { center: at(300.0, 10.0), radius: 10.0 }
  stops = [at(0.0, -50.0), at(400.0, -50.0), at(400.0, 100.0), at(310.0, 110.0)]
  route = carried(stops, [near, far, far])
  expect route.length().is_near(300.0 + 5.0 * pi + 100.0, 0.05)
  expect route.pegs_caught() <= 2
}

test "a route that's cut at a height keeps the pegs above it, and can be followed from there" {
  high = Peg { center: at(200.0, 20.0), radius: 20.0 }
  low = Peg { center: at(200.0, 200.0), radius: 20.0 }
  stops = [at(0.0, -50.0), at(300.0, -50.0), at(300.0, 300.0), at(0.0, 300.0)]
  var route = carried(stops, [high, low])
  expect route.pegs_caught() == 2
  (height, pegs) = each((205.0, 2), (100.0, 1), (10.0, 1))
  end = route.cut_at_height(height)
  expect height <= end.y <= height + 1.0 and route.pegs_caught() == pegs
  expect is_at(route.point_at(route.length()), end.x, end.y) and route.plumb_x() == 220.0

  length = route.length()
  route.follow(end + at(1.0, 0.0), [high, low])
  expect route.length().is_near(length, 1.0)
}
