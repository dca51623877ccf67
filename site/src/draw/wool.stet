// Fleece and yarn, which look the same in the mill and in the finished skein.
import browser
import math { tau }
import ../rules/stretch { Dye, Stretch }
import ../rules/vector { Vector, at, toward }
import ./pen { Pen, disc, line, oval, ring, scatter, stroke, trace }

pub table color_of(dye: Dye) -> Str {
  :cream   => "#f6ecd6"
  :madder  => "#f08a7a"
  :weld    => "#f4d060"
  :woad    => "#84b8ee"
  :moss    => "#a5d183"
  :heather => "#cda2e6"
}

pub const stitch_color = "#19c2b4"
const outline = "#1a1020"
const shadow = "rgb(50 25 40 / 0.36)"

// Where a stretch lies. `bend` is how far its middle is from the straight line between its ends.
pub data Lie { from: Vector, to: Vector, bend: Vector = Vector {} }

pub fn Lie.point(self, share: F64) -> Vector {
  @from + (@to - @from) * share + @bend * (4.0 * share * (1.0 - share))
}

// A stretch as it's seen in the mill. `seed` keeps its stray fibers in the same place.
pub fn draw_stretch(pen: Pen, yarn: Stretch, lie: Lie, seed: Int) {
  draw_strand(pen, yarn, lie, 1.0, seed)
  if yarn.is_kinked() { draw_kink(pen, yarn, lie, 1.0, seed) }
  draw_repairs(pen, yarn, lie, 1.0)
}

// All of a stretch but its kink and its repairs. `zoom` thickens the yarn, for the skein.
pub fn draw_strand(pen: Pen, yarn: Stretch, lie: Lie, zoom: F64, seed: Int) {
  color = color_of(yarn.dye)
  width = zoom * 0.5 * F64(min(yarn.fleece, 13))
  middle = lie.point(0.5)
  along = (lie.to - lie.from).unit()
  pen.begin_path()
  pen.move_to(lie.from.x, lie.from.y)
  pen.quadratic_curve_to(middle.x + lie.bend.x, middle.y + lie.bend.y, lie.to.x, lie.to.y)
  stroke(pen, width, color)
  if yarn.is_slub() {
    girth = zoom * 0.31 * F64(yarn.fleece)
    oval(pen, middle, 7.4 * zoom, girth + 0.7 * zoom, shadow, tilt: along.angle())
    oval(pen, middle, 8.0 * zoom, girth, color, tilt: along.angle())
  }

  if yarn.is_loose() { draw_fuzz(pen, middle, along, width, color, seed) }
  draw_twist(pen, yarn, lie, width, zoom)
}

// The more twist there is, the more grooves there are, and the steeper they lie.
fn draw_twist(pen: Pen, yarn: Stretch, lie: Lie, width: F64, zoom: F64) {
  grooves = if yarn.is_loose() { 1 } else { 2 }
  pen.begin_path()
  for groove in 0..grooves {
    share = (F64(groove) + 0.1) / F64(grooves)
    along = (lie.point(share + 0.01) - lie.point(share)).unit()
    slant = along.turned() * (width * 0.42) + along * (width * (0.72 - F64(yarn.twist) / 300.0))
    trace(pen, lie.point(share) - slant, lie.point(share) + slant)
  }

  stroke(pen, 0.8 * zoom, shadow)
}

// A kink is a pigtail that sticks out from the yarn.
pub fn draw_kink(pen: Pen, yarn: Stretch, lie: Lie, zoom: F64, seed: Int) {
  color = color_of(yarn.dye)
  root = lie.point(0.5)
  outward = (lie.to - lie.from).unit().turned() * (if seed % 2 == 0 { zoom } else { -zoom })
  line(pen, root + outward * 3.0, root + outward * 6.0, 4.6 * zoom, shadow)
  ring(pen, root + outward * 9.0, 2.6 * zoom, 3.4 * zoom, shadow)
  line(pen, root, root + outward * 6.0, 3.2 * zoom, color)
  ring(pen, root + outward * 9.0, 2.6 * zoom, 2.0 * zoom, color)
}

// A darn is two stitches across the yarn. A knot is a dark-edged ball, with two ends sticking out.
pub fn draw_repairs(pen: Pen, yarn: Stretch, lie: Lie, zoom: F64) {
  if not (yarn.is_darned or yarn.is_knotted) { return }
  along = (lie.to - lie.from).unit() * zoom
  across = along.turned()
  middle = lie.point(0.5)
  if yarn.is_knotted {
    for (rim, color) in [(0.8, outline), (0.0, color_of(yarn.dye))] {
      for side in [-1.0, 1.0] {
        line(
          pen,
          middle,
          middle + (across * 10.0 + along * 3.0) * side,
          (2.2 + 2.0 * rim) * zoom,
          color,
        )
      }

      disc(pen, middle, (5.6 + rim) * zoom, color)
    }
  }

  if yarn.is_darned {
    pen.begin_path()
    for side in [-2.2, 2.2] {
      trace(pen, middle + along * side - across * 3.4, middle + along * side + across * 3.4)
    }

    stroke(pen, 2.6 * zoom, outline)
    stroke(pen, 1.7 * zoom, stitch_color)
  }
}

fn draw_fuzz(pen: Pen, middle: Vector, along: Vector, width: F64, color: Str, seed: Int) {
  pen.begin_path()
  for hair in 0..4 {
    lean = (scatter(seed * 4 + hair) - 0.5) * 2.4
    trace(pen, middle, middle + (along * (F64(hair) - 1.5) + along.turned() * lean) * width)
  }

  stroke(pen, width * 0.14, color)
}

// A cloud of unspun fleece.
pub fn draw_fleece(pen: Pen, center: Vector, radius: F64, dye: Dye, seed: Int) {
  color = color_of(dye)
  for puff in 0..8 {
    place = center + toward(F64(puff) * tau / 8.0 + F64(seed)) * (radius * 0.62)
    size = radius * (0.36 + 0.16 * scatter(seed * 8 + puff))
    disc(pen, place, size, color)
    if place.y > center.y { disc(pen, place, size, "rgb(70 30 70 / 0.14)") }
  }

  disc(pen, center - at(0.0, radius * 0.08), radius * 0.68, color)
  for curl in 0..3 {
    place = center + toward(F64(curl) * 2.1 + F64(seed)) * (radius * 0.4)
    start = F64(curl + seed) * 2.0
    pen.begin_path()
    pen.arc(place.x, place.y, radius * 0.2, start, start + 3.8)
    stroke(pen, radius * 0.06, shadow)
  }
}
