// The places where a join can leave the spindle, hanging still.
import ./mill { Mill, Room }
import ./route { Peg, Route }
import ./vector { Vector, at }

// A floor counts once the spindle is more than this far below its middle.
const passing_depth = 100.0

// This far below a floor's middle, the spindle is past the hatch's rollers, and short of any beam
// or breeze.
const hanging_depth = 45.0

// A route has to be moved by less than a peg's radius at a time.
const stride = 2.0

pub data Perch { position: Vector, route: Route }

// There's one under each floor that the spindle has passed, from the lowest to the highest.
pub fn perches(place: Mill, spindle: Vector, route: Route) -> List<Perch> {
  place.rooms
    .filter(room => spindle.y - room.bottom() > passing_depth)
    .reversed()
    .map(room => under_floor(room, route, place.pegs))
}

// The spindle goes back along its yarn to the hatch, through the middle of that, and then sideways
// until it hangs plumb. So the yarn only leaves a corner that no longer holds it.
fn under_floor(room: Room, take route: Route, pegs: [Peg]) -> Perch {
  position = route.cut_at_height(room.bottom())
  var perch = Perch { position, route }
  hatch = at(room.storey.exit, room.bottom())
  for stop in [hatch, hatch + at(0.0, hanging_depth)] {
    while perch.position != stop { perch.step_toward(stop, pegs) }
  }

  for _ in 0..(mill.width / stride).to_int_clamped(0, 9999) {
    plumb = at(perch.route.plumb_x(), perch.position.y)
    if perch.position == plumb { break }
    perch.step_toward(plumb, pegs)
  }

  perch
}

fn Perch.step_toward(edit self, target: Vector, pegs: [Peg]) {
  gap = target - @position
  @position = if gap.length() > stride { @position + gap.unit() * stride } else { target }
  @route.follow(@position, pegs)
}
