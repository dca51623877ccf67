// The back wall of each room. It's kept dim, so that whatever the spindle can touch stands out.
import browser
import math { pi }
import ../rules/mill { Breeze, Mill, Room, Solid }
import ../rules/vector { Vector, at }
import ./camera { Camera }
import ./machines
import ./pen { Pen, box, glow, line, polygon, scatter, stroke, trace }

const wall_colors: List<Text> = ["#33243a", "#2b2740", "#36252f", "#262b3b"]

pub fn draw_all(pen: Pen, place: Mill, lens: Camera, seconds: F64) {
  for number, room in place.rooms {
    if lens.sees(room.top, room.bottom()) { draw_room(pen, room, number, seconds) }
  }
}

fn draw_room(pen: Pen, room: Room, number: Size, seconds: F64) {
  box(
    pen,
    0.0,
    room.top,
    mill.width,
    room.storey.height + 12.0,
    wall_colors[number % wall_colors.size],
  )
  for brick in 0..70 {
    row = (scatter(brick + number * 70) * room.storey.height / 22.0).floor()
    x = (scatter(brick * 3 + 500 + number) * 15.0).floor() * 50.0 + row.floor_mod(2.0) * 25.0
    box(pen, x + 2.0, room.top + row * 22.0, 46.0, 18.0, "rgb(255 200 180 / 0.03)")
  }

  // The far edge of the ceiling shows through the hatch.
  box(pen, 0.0, room.top - 8.0, mill.width, 22.0, "#211829")
  for x in [130.0, 400.0, 670.0] { draw_window(pen, at(x, room.top + 120.0)) }

  // The machine stands on whichever side of the way out has more floor.
  x = if room.storey.exit > mill.width / 2.0 { 170.0 } else { mill.width - 170.0 }
  machines.draw(pen, room.storey.machine, at(x, room.bottom() - mill.floor_radius), seconds)
  draw_lamp(pen, at(if x < 400.0 { 205.0 } else { 595.0 }, room.top), seconds + F64(number))
  for solid in room.storey.solids { draw_supports(pen, solid, room) }

  pen.font = "italic 17px Georgia, serif"
  pen.text_align = :left
  pen.fill_style = "rgb(240 215 190 / 0.5)"
  pen.fill_text(room.storey.name, 18.0, room.top + 44.0)
}

// `arch` is the center of the round top.
fn draw_window(pen: Pen, arch: Vector) {
  (half, sill) = (38.0, arch.y + 96.0)
  dusk = pen.create_linear_gradient(0, arch.y - half, 0, sill)
  dusk.add_color_stop(0, "#3a3566")
  dusk.add_color_stop(1, "#7a4a68")
  pen.begin_path()
  pen.arc(arch.x, arch.y, half, pi, 0)
  pen.line_to(arch.x + half, sill)
  pen.line_to(arch.x - half, sill)
  pen.close_path()
  pen.fill_style = dusk
  pen.fill()
  for x in [arch.x - 13.0, arch.x + 13.0] { trace(pen, at(x, arch.y - 35.0), at(x, sill)) }
  for y in [arch.y, arch.y + 32.0, arch.y + 64.0] {
    trace(pen, at(arch.x - half, y), at(arch.x + half, y))
  }

  stroke(pen, 3.0, "#211829")
  box(pen, arch.x - half - 7.0, sill, 2.0 * half + 14.0, 7.0, "#45344a")
}

fn draw_lamp(pen: Pen, ceiling: Vector, seconds: F64) {
  bulb = ceiling + at(3.0 * (seconds * 1.1).sin(), 74.0)
  glow(pen, bulb, 190.0, "255 176 96", 0.17)
  line(pen, ceiling, bulb, 1.5, "#1a1320")
  line(pen, bulb, bulb + at(0.0, 3.0), 10.0, "#ffdca0")
  polygon(
    pen,
    [bulb + at(-17.0, 1.0), bulb + at(-4.0, -13.0), bulb + at(4.0, -13.0), bulb + at(17.0, 1.0)],
    "#1a1320",
  )
}

// A low beam stands on legs, and a high one hangs from the ceiling on rods.
fn draw_supports(pen: Pen, solid: Solid, room: Room) {
  if solid.material != :beam { return }
  is_low = solid.from.y > room.storey.height * 0.6
  for end in [solid.from, solid.to] {
    fixing = at(end.x, if is_low { room.bottom() } else { room.top })
    line(pen, fixing, at(end.x, room.top + end.y), if is_low { 7.0 } else { 2.5 }, "#1d1624")
  }
}

pub fn draw_breeze(pen: Pen, breeze: Breeze, seconds: F64, gust: F64) {
  pen.begin_path()
  for wisp in 0..22 {
    speed = breeze.strength * (22.0 + 14.0 * scatter(wisp + 40))
    x = 40.0 + (scatter(wisp) * 720.0 + seconds * speed).floor_mod(720.0)
    y = breeze.top + (breeze.bottom - breeze.top) * (F64(wisp) + 0.5) / 22.0
    sway = 7.0 * (x / 60.0 + F64(wisp)).sin()
    pen.move_to(x - 36.0, y - sway)
    pen.quadratic_curve_to(x, y + sway, x + 36.0, y)
  }

  stroke(pen, 1.6, "rgb(200 225 255 / {(0.4 * gust).to_fixed(3)})")
}
