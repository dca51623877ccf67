// The evening sky and the hills, and the outside of the mill.
import browser
import ../rules/mill { Mill }
import ../rules/vector { Vector, at }
import ./camera { Camera }
import ./pen { Pen, box, disc, glow, line, polygon, ring, scatter }

const wall = 22.0
const roof_height = 150.0

// This is drawn in the screen's own pixels. The hills rise a little as the camera goes down.
pub fn draw_sky(pen: Pen, lens: Camera, depth: F64) {
  sky = pen.create_linear_gradient(0, 0, 0, lens.height)
  sky.add_color_stop(0, "#171a3a")
  sky.add_color_stop(0.45, "#41346a")
  sky.add_color_stop(0.72, "#a85a78")
  sky.add_color_stop(0.9, "#f0a070")
  pen.fill_style = sky
  pen.fill_rect(0, 0, lens.width, lens.height)
  for star in 0..70 {
    place = at(scatter(star) * lens.width, scatter(star + 100) * lens.height * 0.5)
    box(pen, place.x, place.y, 1.6, 1.6, if star % 3 == 0 { "#e9e2ff" } else { "#8d86bb" })
  }

  rise = (lens.focus.y / depth).clamp(0.0, 1.0) * lens.height
  draw_hills(pen, lens, lens.height * 0.86 - rise * 0.08, 1.0, "#6a4570")
  draw_hills(pen, lens, lens.height * 0.93 - rise * 0.13, 2.7, "#45335c")
  draw_hills(pen, lens, lens.height * 1.02 - rise * 0.19, 4.1, "#2b2545")
}

fn draw_hills(pen: Pen, lens: Camera, level: F64, seed: F64, color: Str) {
  var outline: List<Vector> = [at(lens.width, lens.height), at(0.0, lens.height)]
  for step in 0..=48 {
    x = lens.width * F64(step) / 48.0
    outline.push(
      at(x, level + 26.0 * (x / 190.0 + seed).sin() + 11.0 * (x / 71.0 + seed * 3.0).sin())
    )
  }

  polygon(pen, outline, color)
}

// The side walls, the roof and the ground, which cover the ends of the floors.
pub fn draw_shell(pen: Pen, place: Mill, lens: Camera, seconds: F64) {
  for x in [-wall, mill.width] {
    box(pen, x, 0.0, wall, place.depth(), "#4a2c33")
    for course in lens.rows(44.0, 0.0, place.depth() - 44.0) {
      box(pen, x + 2.0, course + 2.0, wall - 4.0, 19.0, "#69403f")
    }
  }

  if lens.sees(-500.0, 20.0) { draw_roof(pen, place.plan.name, seconds) }
  corner = lens.top_left()
  across = lens.bottom_right().x - corner.x
  if lens.sees(place.depth(), F64.infinity()) {
    box(
      pen,
      corner.x,
      place.depth() + 10.0,
      across,
      lens.bottom_right().y - place.depth(),
      "#191420",
    )
  }
}

fn draw_roof(pen: Pen, name: Str, seconds: F64) {
  draw_chimney(pen, mill.width - 110.0, seconds)
  (left, right) = (at(-wall - 18.0, 0.0), at(mill.width + wall + 18.0, 0.0))
  peak = at(mill.width / 2.0, -roof_height)
  polygon(pen, [left, peak, right], "#573539")
  line(pen, left, right, 20.0, "#2a1a1c")
  for eave in [left, right] { line(pen, eave, peak, 18.0, "#262338") }

  glow(pen, peak + at(0.0, 54.0), 60.0, "255 200 120", 0.3)
  disc(pen, peak + at(0.0, 54.0), 19.0, "#ffd894")
  ring(pen, peak + at(0.0, 54.0), 20.0, 5.0, "#2a1a1c")
  line(pen, peak + at(0.0, 36.0), peak + at(0.0, 72.0), 3.0, "#2a1a1c")
  line(pen, peak + at(-18.0, 54.0), peak + at(18.0, 54.0), 3.0, "#2a1a1c")
  pen.font = "bold 27px Georgia, serif"
  pen.text_align = :center
  pen.fill_style = "#e9cfa6"
  pen.fill_text(name.upper_ascii(), peak.x, -30.0)
}

fn draw_chimney(pen: Pen, x: F64, seconds: F64) {
  for puff in 0..9 {
    age = (seconds * 0.07 + F64(puff) / 9.0).floor_mod(1.0)
    center = at(x + age * age * 210.0 + 9.0 * (age * 9.0).sin(), -200.0 - age * 190.0)
    disc(pen, center, 13.0 + age * 44.0, "rgb(205 190 220 / {(0.2 * (1.0 - age)).to_fixed(3)})")
  }

  polygon(
    pen,
    [at(x - 28.0, 0.0), at(x - 20.0, -200.0), at(x + 20.0, -200.0), at(x + 28.0, 0.0)],
    "#4a2c33",
  )
  box(pen, x - 26.0, -206.0, 52.0, 16.0, "#69403f")
}
