// Everything that the spindle can touch.
import browser
import ../rules/mill { Mill, Solid, Tuft, basket_depth, basket_width }
import ../rules/vector { Vector, at }
import ./camera { Camera }
import ./pen { Pen, disc, glow, line, polygon, ring, scatter, stroke, trace }
import ./wool

pub fn draw_solids(pen: Pen, place: Mill, lens: Camera) {
  for solid in place.solids {
    if not lens.sees(min(solid.from.y, solid.to.y) - 60.0, max(solid.from.y, solid.to.y) + 60.0) {
      continue
    }

    match solid.material {
      :beam => draw_beam(pen, solid)
      :iron => draw_iron(pen, solid)
      :boards => draw_boards(pen, solid)
      :bale => draw_bale(pen, solid)
      :wicker => {}  // The basket is drawn whole, in front of the spindle.
    }
  }
}

fn draw_beam(pen: Pen, beam: Solid) {
  across = (beam.to - beam.from).unit().turned() * beam.radius
  line(pen, beam.from, beam.to, 2.0 * beam.radius + 20.0, "rgb(255 190 90 / 0.1)")
  line(pen, beam.from, beam.to, 2.0 * beam.radius, "#8a4f1c")
  line(pen, beam.from, beam.to, 2.0 * beam.radius - 5.0, "#dd9a43")
  pen.begin_path()
  for i, offset in [-0.5, -0.1, 0.25, 0.55] {
    span = beam.to - beam.from
    start = beam.from + across * offset
    trace(pen, start + span * (0.3 * scatter(i + 3)), start + span * (1.0 - 0.3 * scatter(i + 9)))
  }

  stroke(pen, 1.3, "#b8752b")
  for end in [beam.from, beam.to] { disc(pen, end, 3.5, "#5c3414") }
}

fn draw_iron(pen: Pen, iron: Solid) {
  line(pen, iron.from, iron.to, 2.0 * iron.radius, "#1b1d2b")
  line(pen, iron.from, iron.to, 2.0 * iron.radius - 5.0, "#64738f")
  for end in [iron.from, iron.to] {
    disc(pen, end, iron.radius * 0.6, "#3d475e")
    disc(pen, end, iron.radius * 0.24, "#aab8d0")
  }
}

fn draw_boards(pen: Pen, floor: Solid) {
  (left, right) =
    (max(0.0, min(floor.from.x, floor.to.x)), min(mill.width, max(floor.from.x, floor.to.x)))
  if left >= right { return }
  y = floor.from.y
  line(pen, at(left, y), at(right, y), 2.0 * floor.radius, "#2a1a1c")
  line(pen, at(left, y - 10.0), at(right, y - 10.0), 12.0, "#70493a")
  line(pen, at(left, y - 15.0), at(right, y - 15.0), 2.0, "#9a6c50")
  pen.begin_path()
  for joint in 0..13 {
    x = 20.0 + 64.0 * F64(joint)
    if left < x < right { trace(pen, at(x, y - 15.0), at(x, y - 4.0)) }
  }

  stroke(pen, 1.5, "#2a1a1c")
}

fn draw_bale(pen: Pen, bale: Solid) {
  span = bale.to - bale.from
  across = span.unit().turned() * (bale.radius - 2.0)
  line(pen, bale.from, bale.to, 2.0 * bale.radius, "#4d4038")
  line(pen, bale.from, bale.to, 2.0 * bale.radius - 6.0, "#8f806a")
  line(pen, bale.from - across * 0.25, bale.to - across * 0.25, bale.radius * 0.9, "#9e8f77")
  pen.begin_path()
  for share in [0.0, 0.5, 1.0] {
    trace(pen, bale.from + span * share - across, bale.from + span * share + across)
  }

  stroke(pen, 3.0, "#4d4038")
}

pub fn draw_tuft(pen: Pen, tuft: Tuft, seconds: F64) {
  seed = tuft.position.y.to_int_clamped(0, 99_999)
  center = tuft.position + at(0.0, 4.0 * (seconds * 2.0 + F64(seed)).sin())
  glow(pen, center, 62.0, "255 240 210", 0.22)
  wool.draw_fleece(pen, center, 15.0 + F64(tuft.fleece) / 45.0, tuft.dye, seed)
}

pub fn draw_hook(pen: Pen, hook: Vector) {
  line(pen, at(hook.x, 0.0), hook - at(0.0, 16.0), 5.0, "#aab8d0")
  ring(pen, hook - at(0.0, 7.0), 8.0, 4.0, "#aab8d0")
}

pub fn draw_basket(pen: Pen, base: Vector) {
  (half, rim) = (basket_width / 2.0, base.y - basket_depth)
  corners = [
    at(base.x - half - 6.0, rim),
    at(base.x + half + 6.0, rim),
    base + at(half - 6.0, 0.0),
    base - at(half - 6.0, 0.0),
  ]
  polygon(pen, corners, "#6d4724")
  for row in 0..7 {
    y = rim + 10.0 + 9.3 * F64(row)
    reach = half + 2.0 - 1.6 * F64(row)
    for cane in 0..9 {
      x = base.x - reach + reach * F64(cane) / 4.5
      color = if (cane + row) % 2 == 0 { "#d2a15e" } else { "#a9773c" }
      line(pen, at(x + 4.0, y), at(x + reach / 4.5 - 4.0, y), 7.5, color)
    }
  }

  line(pen, at(base.x - half, rim), at(base.x + half, rim), 15.0, "#e3b876")
}
