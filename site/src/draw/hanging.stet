// The spindle, and the yarn that it hangs by.
import browser
import math { pi }
import ../rules/descent { Descent }
import ../rules/mill
import ../rules/vector { Vector, at, toward }
import ./camera { Camera, Circle }
import ./pen { Pen, disc, line, oval, polygon }
import ./wool

// Where each stretch begins, followed by where the last one ends.
pub fn yarn_points(trip: Descent) -> List<Vector> {
  var points = [trip.route.point_at(0.0)].list()
  var length = 0
  for it in trip.yarn.stretches {
    length += it.length()
    points.push(point_on_yarn(trip, min(F64(length), trip.line_length())))
  }

  points
}

// Taut yarn stretches evenly. Slack yarn lies as it did up to the pivot, and bellies out after it.
fn point_on_yarn(trip: Descent, distance: F64) -> Vector {
  route = trip.route
  slack = trip.line_length() - route.length()
  if slack <= 0.0 {
    return route.point_at(distance * route.length() / trip.line_length())
  }

  held = route.length() - route.free_length()
  if distance <= held { return route.point_at(distance) }

  share = (distance - held) / (route.free_length() + slack)
  belly = min(40.0, 0.4 * (slack * route.free_length()).sqrt()) * (share * pi).sin()
  across = route.direction().turned()
  route.point_at(held + share * route.free_length())
    + across * (belly * across.y + belly * 0.3 * (share * 2.0 * pi).sin())
}

pub fn draw_yarn(pen: Pen, trip: Descent, points: [Vector], lens: Camera) {
  for i, it in trip.yarn.stretches {
    if lens.sees(points[i].y - 30.0, points[i].y + 30.0) {
      wool.draw_stretch(pen, it, wool.Lie { from: points[i], to: points[i + 1] }, i)
    }
  }
}

// A few dots either side of the spindle show what it would pass, on this much yarn.
pub fn draw_swing_guide(pen: Pen, trip: Descent) {
  reach = trip.route.free_length()
  if reach < 80.0 { return }
  spacing = 22.0 / reach
  here = trip.route.direction().angle() / spacing
  for offset in -11..=11 {
    dot = here.round() + F64(offset)
    opacity = max(0.0, 0.34 - 0.03 * (dot - here).abs())
    place = trip.route.pivot() + toward(dot * spacing) * reach
    if 0.0 < place.x < mill.width and place.y > 0.0 {
      disc(pen, place, 1.8, "rgb(255 240 215 / {opacity.to_fixed(2)})")
    }
  }
}

// All that `draw_spindle` paints is inside this, even with a whole mill's fleece on it.
pub fn spindle_outline(trip: Descent, position: Vector) -> Circle {
  Circle { center: position - trip.route.direction() * 22.0, radius: 48.0 }
}

// `turn` is how far the whorl has gone round, in radians.
pub fn draw_spindle(pen: Pen, trip: Descent, position: Vector, turn: F64) {
  pen.save()
  pen.translate(position.x, position.y)
  pen.rotate(trip.route.direction().angle() - pi / 2.0)

  // A spindle that's running down wobbles, as a top does.
  pen.rotate(max(0.0, 1.0 - trip.spinner.spin / 45.0) * 0.16 * (turn * 0.5).sin())
  polygon(
    pen,
    [at(-2.2, -46.0), at(2.2, -46.0), at(3.4, 8.0), at(0.0, 24.0), at(-3.4, 8.0)],
    "#e8c391",
  )
  if trip.yarn.unspun > 0 {
    size = 4.0 + F64(trip.yarn.unspun).sqrt() * 0.42
    wool.draw_fleece(pen, at(0.0, -10.0 - size * 0.8), size, trip.yarn.dye, 1)
  }

  draw_whorl(pen, turn)
  pen.restore()
}

fn draw_whorl(pen: Pen, turn: F64) {
  oval(pen, at(0.0, 5.0), 23.0, 9.0, "#17696d")
  line(pen, at(-18.0, 2.0), at(18.0, 2.0), 10.0, "#17696d")
  oval(pen, at(0.0, -1.5), 23.0, 6.5, "#4fc7bd")
  oval(pen, at(0.0, -2.0), 7.0, 2.2, "#17696d")
  line(pen, at(0.0, -8.0), at(0.0, -3.0), 5.0, "#e8c391")
  for stud in 0..5 {
    angle = turn + F64(stud) * pi * 0.4
    if angle.cos() > 0.0 {
      oval(
        pen,
        at(21.0 * angle.sin(), 3.0 + 6.0 * angle.cos()),
        0.6 + 2.4 * angle.cos(),
        2.6,
        "#fff3d0",
      )
    }
  }
}
