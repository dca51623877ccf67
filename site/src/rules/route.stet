// The way that the yarn goes from the hook to the spindle, round whatever it has caught on.
import math { pi, tau }
import ./vector { Vector, toward }

// Anything round that the yarn can catch on.
pub data Peg { center: Vector, radius: F64 }

// The yarn has to press this far into a peg to catch, so it isn't caught again by one that it's
// just leaving.
const catch_depth = 0.05

// One straight span of the route, with the curve round a peg that leads into it.
data Leg {
  center: Vector,
  // This is positive if the yarn goes clockwise round the peg, and negative if it goes the other
  // way.
  radius: F64,
  // Headings keep counting past a full turn, since yarn can wind round a peg several times.
  heading_in: F64,
  heading_out: F64,
  span: F64 = 0.0,
  // How far along the route the curve begins.
  start: F64 = 0.0,
}

fn Leg.curve(self) -> F64 { (@heading_out - @heading_in) * @radius }
fn Leg.end(self) -> F64 { @start + @curve() + @span }
fn Leg.touching(self, heading: F64) -> Vector { @center - toward(heading).turned() * @radius }
fn Leg.departure(self) -> Vector { @touching(@heading_out) }

// Points the span along the tangent to another peg, or at a point if `radius` is zero.
fn Leg.aim(edit self, target: Vector, radius: F64 = 0.0) {
  gap = target - @center
  sideways = radius - @radius
  @span = max(0.0, gap.dot(gap) - sideways * sideways).sqrt()
  heading = gap.angle() - sideways.atan2(@span)
  @heading_out += (heading - @heading_out + pi).floor_mod(tau) - pi
}

fn Leg.point_at(self, distance: F64) -> Vector {
  along = distance - @start
  if along < @curve() and @radius != 0.0 { return @touching(@heading_in + along / @radius) }
  @departure() + toward(@heading_out) * (along - @curve())
}

fn Leg.cut_at(edit self, distance: F64) {
  along = distance - @start
  if along < @curve() and @radius != 0.0 { @heading_out = @heading_in + along / @radius }
  @span = max(0.0, along - @curve())
}

// The legs that are held lie between two pegs. The free one ends at the spindle.
pub type Route { held: List<Leg>, free: Leg }

pub fn Route.new(hook: Vector, spindle: Vector) -> Route {
  var free = Leg { center: hook, radius: 0.0, heading_in: pi / 2.0, heading_out: pi / 2.0 }
  free.aim(spindle)
  Route { held: [], free }
}

pub fn Route.length(self) -> F64 { @free.end() }
pub fn Route.free_length(self) -> F64 { @free.span }
pub fn Route.pegs_caught(self) -> Size { @held.size }

// Where the spindle swings from.
pub fn Route.pivot(self) -> Vector { @free.departure() }

// How far across the mill the spindle would be, if it hung straight down from its last peg.
pub fn Route.plumb_x(self) -> F64 { @free.center.x + @free.radius }

// The way from the pivot to the spindle.
pub fn Route.direction(self) -> Vector { toward(@free.heading_out) }

pub fn Route.point_at(self, distance: F64) -> Vector {
  leg = @held.first_where(it => distance < it.end()) else @free
  leg.point_at(distance)
}

// The spindle must have moved by less than a peg's radius since the last call, or the yarn could
// pass through one.
pub fn Route.follow(edit self, spindle: Vector, pegs: [Peg]) {
  @free.aim(spindle)
  while @free.curve() < 0.0 {
    @free = @held.pop() else break
    @free.aim(spindle)
  }

  pivot = @pivot()
  for peg in pegs {
    if (peg.center - peg.center.nearest_on(pivot, spindle)).length() < peg.radius - catch_depth {
      @catch_on(peg)
      @free.aim(spindle)
      return
    }
  }
}

// Ends the route where it first comes down to this height, and returns that point.
pub fn Route.cut_at_height(edit self, y: F64) -> Vector {
  var distance = 0.0
  while distance < @length() and @point_at(distance).y < y { distance += 1.0 }
  end = @point_at(distance)
  while distance < @free.start { @free = @held.pop() else break }
  @free.cut_at(distance)
  end
}

fn Route.catch_on(edit self, peg: Peg) {
  radius = peg.radius.copysign((peg.center - @pivot()).dot(@direction().turned()))
  @free.aim(peg.center, radius: radius)
  heading = @free.heading_out
  next = Leg {
    center: peg.center,
    radius,
    heading_in: heading,
    heading_out: heading,
    start: @free.end(),
  }

  @held.push(replace(edit @free, next))
}
