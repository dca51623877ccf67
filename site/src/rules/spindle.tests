const tick = 0.004

// The greatest pull in two seconds, on three meters of yarn from a hook in the middle of the roof.
fn greatest_pull(degrees: F64) -> F64 {
  hook = at(400.0, 0.0)
  angle = degrees.to_radians()
  length = 300.0 + stretch_at_rest * angle.cos()
  var body = Spindle { position: hook + at(angle.sin(), angle.cos()) * length }
  var greatest = 0.0
  for _ in 0..500 {
    route = Route(hook, body.position)
    pull = body.pull(route, 300.0, 0.0)
    greatest = max(greatest, pull)
    body.fly(route.direction() * -pull, tick)
  }

  greatest
}

test "hanging still, the pull is the spindle's weight" {
  expect greatest_pull(0.0).is_near(50.0, 0.1)
}

// A textbook pendulum pulls with 3 - 2 cos(angle) times its weight, at the bottom of its swing.
// The air and the springy wool soak up some of the largest swings.
test "a bigger swing pulls harder, as a pendulum does" {
  expect greatest_pull(60.0).is_near(100.0, 3.0)
  expect 135.0 < greatest_pull(90.0) < 150.0
}

test "slack yarn doesn't pull" {
  body = Spindle { position: at(0.0, 100.0), velocity: at(0.0, 500.0) }
  expect body.pull(Route(Vector {}, body.position), 101.0, 0.0) == 0.0
}

test "only motion along a beam counts as brushing it" {
  beam = Solid { material: :beam, from: at(100.0, 100.0), to: at(300.0, 100.0), radius: 14.0 }
  var body = Spindle { position: at(200.0, 65.0), velocity: at(-200.0, 90.0) }
  expect body.collide([beam], 0.5) == Contact { beam: at(200.0, 86.0), brushed_length: 100.0 }
  body.position.y = 50.0
  expect body.collide([beam], 0.5) == Contact {}
}

test "a spindle that lands on the boards drags to a stop on top of them" {
  floor = Solid { material: :boards, from: at(0.0, 200.0), to: at(800.0, 200.0), radius: 16.0 }
  var body = Spindle { position: at(100.0, 100.0), velocity: at(300.0, 0.0) }
  var contact = Contact {}
  for _ in 0..500 {
    body.fly(Vector {}, tick)
    contact = body.collide([floor], tick)
  }

  expect contact.is_dragging
    and body.velocity.x.is_near(0.0, 1e-9)
    and body.position.y.is_near(168.0, 0.1)
}
