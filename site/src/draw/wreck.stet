// What's left after the yarn has snapped: one piece on the hook, and one falling with the spindle.
// This is only for show, since the descent is already over.
import browser
import ../rules/descent { Descent }
import ../rules/mill { Solid }
import ../rules/spindle { Spindle }
import ../rules/stretch { Stretch }
import ../rules/vector { Vector, at }
import ./hanging
import ./pen { Pen }
import ./wool

// Loose yarn drifts down slowly, in centimeters a second.
const drift = 150.0

// The first point is the end that's held, and there's a stretch between each point and the next.
data Piece { points: List<Vector>, stretches: List<Stretch> }

pub type Wreck { upper: Piece, lower: Piece, pub readonly spindle: Spindle, seconds: F64 = 0.0 }

pub fn Wreck.new(trip: Descent) -> Wreck {
  // The yarn parts at the foot of the stretch that snapped, and no stretch is lost.
  claim if trip.yarn.snap is some(snap) {
    result.upper.stretches == trip.yarn.stretches[..snap.at + 1]
      and result.lower.stretches == trip.yarn.stretches[snap.at + 1..].reversed()
  }

  broken = trip.yarn.weakest()
  points = hanging.yarn_points(trip)
  stretches = trip.yarn.stretches
  Wreck {
    upper: Piece { points: points[..broken + 2], stretches: stretches[..broken + 1] },
    lower: Piece {
      points: points[broken + 1..].reversed(),
      stretches: stretches[broken + 1..].reversed(),
    },
    spindle: trip.spindle,
  }
}

pub fn Wreck.frayed_end(self) -> Vector { @upper.points[@upper.points.size - 1] }

// The camera sees the spindle drop, and then goes to the break.
pub fn Wreck.focus(self) -> Vector {
  if @seconds < 0.5 { @spindle.position } else { @frayed_end() }
}

pub fn Wreck.advance(edit self, solids: [Solid], seconds: F64) {
  @seconds += seconds

  // The steps are short enough that nothing can pass through a floor.
  steps = (seconds / 0.008).ceil().to_int_clamped(1, 20)
  step = seconds / F64(steps)
  for _ in 0..steps {
    @spindle.fly(Vector {}, step)
    _ = @spindle.collide(solids, step)
    @lower.points[0] = @spindle.position
    @upper.trail(solids, step, @seconds)
    @lower.trail(solids, step, @seconds)
  }
}

// Each point drifts and flutters, but stays within a stretch of the one before.
fn Piece.trail(edit self, solids: [Solid], step: F64, age: F64) {
  for i, yarn in @stretches {
    from_end = F64(@stretches.size - i)
    flutter = 420.0 * (age * 14.0 + from_end * 0.7).sin() * (-age * 1.6 - from_end / 12.0).exp()
    var point = @points[i + 1] + at(flutter, drift) * step
    gap = point - @points[i]
    if gap.length() > F64(yarn.length()) { point = @points[i] + gap.unit() * F64(yarn.length()) }
    @points[i + 1] = outside(point, solids)
  }
}

fn outside(point: Vector, solids: [Solid]) -> Vector {
  for solid in solids {
    if point.y < min(solid.from.y, solid.to.y) - solid.radius
        or point.y > max(solid.from.y, solid.to.y) + solid.radius {
      continue
    }

    core = point.nearest_on(solid.from, solid.to)
    if (point - core).length() < solid.radius { return core + (point - core).unit() * solid.radius }
  }

  point
}

pub fn Wreck.draw(self, pen: Pen) {
  @upper.draw(pen)
  @lower.draw(pen)
}

fn Piece.draw(self, pen: Pen) {
  for i, yarn in @stretches {
    // The twist runs out of a broken end.
    shown = if i + 1 == @stretches.size { Stretch { ..yarn, twist: 0 } } else { yarn }
    wool.draw_stretch(pen, shown, wool.Lie { from: @points[i], to: @points[i + 1] }, i)
  }
}
