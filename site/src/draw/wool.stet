// Fleece and yarn, which look the same in the mill and in the finished skein.
import browser
import math { tau }
import ../rules/stretch { Dye, Stretch }
import ../rules/vector { Vector, at, toward }
import ./pen { Pen, disc, line, oval, ring, scatter, stroke, trace }

pub table color_of(dye: Dye) -> Str {
  :cream   => "#f6ecd6"
  :madder  => "#f08a7a"
  :weld    => "#f4d060"
  :woad    => "#84b8ee"
  :moss    => "#a5d183"
  :heather => "#cda2e6"
}

const shadow = "rgb(50 25 40 / 0.36)"

// `zoom` thickens the yarn, and `seed` keeps each stretch's stray fibers in the same place.
pub fn draw_stretch(pen: Pen, yarn: Stretch, from: Vector, to: Vector, zoom: F64, seed: Int) {
  color = color_of(yarn.dye)
  width = zoom * 0.5 * F64(min(yarn.fleece, 13))
  middle = (from + to) / 2.0
  along = (to - from).unit()
  line(pen, from, to, width, color)
  if yarn.is_slub() {
    oval(pen, middle, 8.0 * zoom, zoom * 0.33 * F64(yarn.fleece), color, tilt: along.angle())
  }

  if yarn.is_loose() { draw_fuzz(pen, middle, along, width, color, seed) }
  draw_twist(pen, yarn, from, to, width, zoom)
  if yarn.is_kinked() {
    outward = along.turned() * (if seed % 2 == 0 { zoom } else { -zoom })
    line(pen, middle, middle + outward * 7.0, 3.4 * zoom, color)
    ring(pen, middle + outward * 10.0, 3.0 * zoom, 2.2 * zoom, color)
  }
}

// The more twist there is, the more grooves there are, and the steeper they lie.
fn draw_twist(pen: Pen, yarn: Stretch, from: Vector, to: Vector, width: F64, zoom: F64) {
  grooves = if yarn.is_loose() { 1 } else { 2 }
  along = (to - from).unit()
  slant = along.turned() * (width * 0.42) + along * (width * (0.9 - F64(yarn.twist) / 260.0))
  pen.begin_path()
  for groove in 0..grooves {
    middle = from + (to - from) * ((F64(groove) + 0.2) / F64(grooves))
    trace(pen, middle - slant, middle + slant)
  }

  stroke(pen, 0.8 * zoom, shadow)
}

fn draw_fuzz(pen: Pen, middle: Vector, along: Vector, width: F64, color: Str, seed: Int) {
  pen.begin_path()
  for hair in 0..4 {
    lean = (scatter(seed * 4 + hair) - 0.5) * 2.4
    trace(pen, middle, middle + (along * (F64(hair) - 1.5) + along.turned() * lean) * width)
  }

  stroke(pen, width * 0.14, color)
}

// A cloud of unspun fleece.
pub fn draw_fleece(pen: Pen, center: Vector, radius: F64, dye: Dye, seed: Int) {
  color = color_of(dye)
  for puff in 0..8 {
    place = center + toward(F64(puff) * tau / 8.0 + F64(seed)) * (radius * 0.62)
    size = radius * (0.36 + 0.16 * scatter(seed * 8 + puff))
    disc(pen, place, size, color)
    if place.y > center.y { disc(pen, place, size, "rgb(70 30 70 / 0.14)") }
  }

  disc(pen, center - at(0.0, radius * 0.08), radius * 0.68, color)
  for curl in 0..3 {
    place = center + toward(F64(curl) * 2.1 + F64(seed)) * (radius * 0.4)
    start = F64(curl + seed) * 2.0
    pen.begin_path()
    pen.arc(place.x, place.y, radius * 0.2, start, start + 3.8)
    stroke(pen, radius * 0.06, shadow)
  }
}
