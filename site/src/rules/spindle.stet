// How the spindle moves. Distances are in centimeters, and times are in seconds.
import ./mill { Solid }
import ./route { Route }
import ./vector { Vector, at }

pub const radius = 16.0
pub const weight = 50
pub const grams = F64(weight)
pub const gravity = 1300.0

// Wool is springy. These are accelerations, for each centimeter of stretch and each centimeter a
// second.
const stiffness = 90.0
const damping = 8.0
pub const stretch_at_rest = gravity / stiffness

const air_drag = 0.06

// At this speed, one tick's move is still less than the radius of the smallest peg.
const top_speed = 1400.0

// Passing this close to a beam counts as brushing it.
const brush_margin = 12.0

pub data Spindle { position: Vector, velocity: Vector = Vector {} }

// What the spindle touched in one move.
pub data Contact { beam: Vector? = none, brushed_length: F64 = 0.0, is_dragging: Bool = false }

// The pull in grams on a line of this length, which is being let out at `pace`.
pub fn Spindle.pull(self, route: Route, length: F64, pace: F64) -> F64 {
  stretch = route.length() - length
  if stretch <= 0.0 { return 0.0 }
  stretching = @velocity.dot(route.direction()) - pace
  max(0.0, stiffness * stretch + damping * stretching) / gravity * grams
}

// `force` is all that acts on the spindle but its weight, in grams.
pub fn Spindle.fly(edit self, force: Vector, seconds: F64) {
  @velocity += (at(0.0, gravity) + force * (gravity / grams) - @velocity * air_drag) * seconds
  if @velocity.length() > top_speed { @velocity = @velocity.unit() * top_speed }
  @position += @velocity * seconds
}

pub fn Spindle.collide(edit self, solids: [Solid], seconds: F64) -> Contact {
  var contact = Contact {}
  for solid in solids {
    core = @position.nearest_on(solid.from, solid.to)
    gap = (@position - core).length() - solid.radius - radius
    if gap > brush_margin { continue }
    outward = (@position - core).unit()
    if solid.material == :beam {
      contact.beam = core + outward * solid.radius
      contact.brushed_length = @velocity.dot(outward.turned()).abs() * seconds
    }

    if gap < 0.0 {
      @rebound(outward, -gap, solid.material)
      if solid.material.friction > 0.0 { contact.is_dragging = true }
    }
  }

  @stay_indoors()
  contact
}

fn Spindle.stay_indoors(edit self) {
  far_side = mill.width - radius
  if @position.x < radius { @rebound(at(1.0, 0.0), radius - @position.x, :iron) }
  if @position.x > far_side { @rebound(at(-1.0, 0.0), @position.x - far_side, :iron) }
  if @position.y < radius { @rebound(at(0.0, 1.0), radius - @position.y, :iron) }
}

fn Spindle.rebound(edit self, outward: Vector, depth: F64, material: mill.Material) {
  @position += outward * depth
  impact = max(0.0, -@velocity.dot(outward))
  sliding = @velocity.dot(outward.turned())
  grip = min(sliding.abs(), impact * material.friction).copysign(sliding)
  @velocity += outward * (impact * (1.0 + material.bounce)) - outward.turned() * grip
}
