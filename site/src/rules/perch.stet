// The places where the spindle hangs still: at the start, and after a join.
import ./mill { Mill, Room }
import ./route { Peg, Route }
import ./spindle { stretch_at_rest }
import ./stretch { full_length }
import ./vector { Vector, at }
import ./yarn { leader_size }

// A floor counts once the spindle is more than this far below its middle.
const passing_depth = 100.0

// This far below a floor's middle, the spindle is past the hatch's rollers, and short of any beam
// or breeze.
const hanging_depth = 45.0

// A route has to be moved by less than a peg's radius at a time.
const stride = 2.0

pub data Perch { position: Vector, route: Route }

// How much line holds the spindle here, once its weight has stretched it.
pub fn Perch.line_length(self) -> F64 { @route.length() - stretch_at_rest }

pub fn on_leader(place: Mill) -> Perch {
  position = place.hook() + at(0.0, F64(leader_size * full_length) + stretch_at_rest)
  Perch { position, route: Route(place.hook(), position) }
}

// There's one under each floor that the spindle has passed, from the lowest to the highest.
pub fn perches(place: Mill, position: Vector, route: Route) -> List<Perch> {
  place.rooms
    .filter(room => position.y - room.bottom() > passing_depth)
    .reversed()
    .map(room => under_floor(room, route, place.pegs))
}

// The spindle goes back along its yarn to the hatch, through the middle of that, and then sideways
// until it hangs plumb. So the yarn only leaves a corner that no longer holds it.
fn under_floor(room: Room, take route: Route, pegs: [Peg]) -> Perch {
  position = route.cut_at_height(room.bottom())
  var perch = Perch { position, route }
  hatch = at(room.storey.exit, room.bottom())
  for stop in [hatch, hatch + at(0.0, hanging_depth)] {
    while perch.position != stop { perch.step_toward(stop, pegs) }
  }

  for _ in 0..(mill.width / stride).to_int_clamped(0, 9999) {
    plumb = at(perch.route.plumb_x(), perch.position.y)
    if perch.position == plumb { break }
    perch.step_toward(plumb, pegs)
  }

  perch
}

fn Perch.step_toward(edit self, target: Vector, pegs: [Peg]) {
  gap = target - @position
  @position = if gap.length() > stride { @position + gap.unit() * stride } else { target }
  @route.follow(@position, pegs)
}
