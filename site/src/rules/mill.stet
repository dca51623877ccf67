// What a mill is made of. It's planned one storey at a time, and then stacked.
import ./route { Peg }
import ./stretch { Dye }
import ./vector { Vector, at }

pub const width = 800.0
pub const floor_radius = 16.0
pub const hook_height = 40.0

pub const basket_width = 150.0
pub const basket_depth = 70.0

// Brushing a beam gives the spindle spin, and dragging on boards or a bale takes it away.
pub table Material | bounce: F64 | friction: F64 {
  beam             | 0.3         | 0.0
  iron             | 0.25        | 0.0
  wicker           | 0.1         | 0.0
  boards           | 0.15        | 0.45
  bale             | 0.0         | 0.6
}

// Every solid is a bar with round ends. If its ends are at the same place, it's a disc.
pub data Solid { material: Material, from: Vector, to: Vector, radius: F64 }
pub data Tuft { position: Vector, fleece: u16, dye: Dye }

// Wind from a broken window. Its strength is in grams, and is positive if it blows to the right.
pub data Breeze { top: F64, bottom: F64, strength: F64 }

pub type Machine = sacks | carder | mule | loom | vats | wheel

// Heights in a storey are measured down from its ceiling.
pub data Storey {
  name: Text,
  machine: Machine,
  height: F64,
  // The middle of the way out, which is a hatch, or the basket on the lowest floor.
  exit: F64,
  hatch_width: F64 = 150.0,
  solids: List<Solid> = [],
  tufts: List<Tuft> = [],
  breezes: List<Breeze> = [],
  advice: Text = "",
}

pub data Plan {
  name: Text,
  about: Text,
  hook: F64,
  fleece: u16,
  par_seconds: Int,
  storeys: List<Storey>,
}

pub data Room { storey: Storey, top: F64 }

pub fn Room.bottom(self) -> F64 { @top + @storey.height }

// Here every height is measured down from the roof.
pub data Mill {
  plan: Plan,
  rooms: List<Room> = [],
  solids: List<Solid> = [],
  pegs: List<Peg> = [],
  tufts: List<Tuft> = [],
  breezes: List<Breeze> = [],
  // The middle of the basket's base.
  basket: Vector = Vector {},
}

pub fn Mill.new(plan: Plan) -> Mill {
  var built = Mill { plan }
  for i, storey in plan.storeys {
    room = Room { storey, top: built.depth() }
    built.furnish(room)
    if i + 1 < plan.storeys.size { built.lay_floor(room) } else { built.lay_ground(room) }
    built.rooms.push(room)
  }

  built
}

pub fn Mill.depth(self) -> F64 { @rooms.last()?.bottom() else 0.0 }
pub fn Mill.hook(self) -> Vector { at(@plan.hook, hook_height) }

pub fn Mill.room_at(self, y: F64) -> Size { @rooms.find_last_where(room => room.top <= y) else 0 }

// Whether this height is past the middle of the floor over a room, and of no later floor. The first
// room has no floor over it.
pub spec fn Mill.is_room_at(self, number: Size, y: F64) -> Bool {
  (number == 0 or (number < @rooms.size and @rooms[number].top <= y))
    and every later, room in @rooms { later <= number or not (room.top <= y) }
}

pub fn Mill.is_in_basket(self, point: Vector) -> Bool {
  (point.x - @basket.x).abs() < basket_width / 2.0 and point.y > @basket.y - basket_depth / 2.0
}

// The wind comes in gusts, about four seconds apart.
pub fn gust(seconds: F64) -> F64 { 0.6 + 0.4 * (seconds * 1.5).sin() }

pub fn Mill.wind_at(self, y: F64, seconds: F64) -> F64 {
  breeze = @breezes.first_where(it => it.top <= y < it.bottom) else return 0.0
  breeze.strength * gust(seconds)
}

fn Mill.furnish(edit self, room: Room) {
  down = at(0.0, room.top)
  for solid in room.storey.solids {
    @add(Solid { ..solid, from: solid.from + down, to: solid.to + down })
  }

  for tuft in room.storey.tufts { @tufts.push(Tuft { ..tuft, position: tuft.position + down }) }
  for breeze in room.storey.breezes {
    @breezes.push(Breeze { ..breeze, top: breeze.top + room.top, bottom: breeze.bottom + room.top })
  }
}

// Each side of a hatch has an iron roller, so that the spindle can't lodge on its edge.
fn Mill.lay_floor(edit self, room: Room) {
  for side in [-1.0, 1.0] {
    edge =
      at(room.storey.exit + side * (room.storey.hatch_width / 2.0 + floor_radius), room.bottom())
    wall = at(width / 2.0 + side * width, room.bottom())
    @add(Solid { material: :boards, from: wall, to: edge, radius: floor_radius })
    @add(Solid { material: :iron, from: edge, to: edge, radius: floor_radius + 2.0 })
  }
}

fn Mill.lay_ground(edit self, room: Room) {
  ground = room.bottom()
  @add(Solid {
    material: :boards,
    from: at(-width, ground),
    to: at(2.0 * width, ground),
    radius: floor_radius,
  })

  @basket = at(room.storey.exit, ground - floor_radius)
  for side in [-1.0, 1.0] {
    foot = @basket + at(side * (basket_width / 2.0 - 12.0), 0.0)
    rim = @basket + at(side * basket_width / 2.0, -basket_depth)
    @add(Solid { material: :wicker, from: foot, to: rim, radius: 8.0 })
  }
}

fn Mill.add(edit self, solid: Solid) {
  @solids.push(solid)
  for center in [solid.from, solid.to] {
    // The yarn can only touch the largest of the pegs that share a center.
    if edit @pegs.first_where(it => it.center == center) is some(peg) {
      peg.radius = max(peg.radius, solid.radius)
    } else {
      @pegs.push(Peg { center, radius: solid.radius })
    }
  }
}
