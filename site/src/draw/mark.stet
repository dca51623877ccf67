// The mark on the stretch that's nearest to breaking. It's drawn in the screen's own pixels, so
// that it can be read on a phone. Its glow goes behind the spindle, and the rest goes over
// everything. Only its open ring may lie on the spindle.
import browser
import ../rules/descent { Descent }
import ../rules/escapes { narrow_percent }
import ../rules/vector { Vector, at }
import ../words
import ./camera { Camera, Circle }
import ./mark_tag { MarkTag }
import ./pen { Pen, disc, glow, line, polygon, ring }

pub const color = "#ff4d6d"
const edge_margin = 20.0

// The ring's outer edge is just inside this.
const mark_radius = 13.0

// Where the mark goes on the screen. If its stretch is out of sight, or under a sign or the
// advice, it waits at the nearest edge of what can be seen, and beside the spindle if that's there.
pub data Placement { position: Vector, centimeters_above: F64 }

pub fn placement(stretch: Vector, spindle: Circle, lens: Camera) -> Placement {
  exact = lens.to_screen(stretch)

  // Slack or broken yarn can stray into a wall.
  side = lens.margin + mark_radius
  var x = max(side, min(exact.x, lens.width - side))
  y = max(lens.head + edge_margin, min(exact.y, lens.clear_height() - edge_margin))
  if y != exact.y and spindle.is_near(at(x, y), mark_radius, mark_radius) {
    (left, right) = spindle.either_side(mark_radius)
    is_left_better = x < spindle.center.x - 1.0 or right > lens.width - side
    x = if is_left_better and left >= side { left } else { right }
  }

  Placement { position: at(x, y), centimeters_above: (y - exact.y) / lens.scale() }
}

pub fn caption(trip: Descent, spot: Placement) -> Text {
  what = if trip.outcome() == :snapped { "Broke here" } else { "Weakest" }
  distance = words.meters(spot.centimeters_above.abs().to_int_clamped(0, 999_999))
  place = if spot.centimeters_above >= 10.0 {
    " · {distance} up"
  } else if spot.centimeters_above <= -10.0 {
    " · {distance} down"
  } else {
    ""
  }

  "{what} · {trip.yarn.strength()} g{place}"
}

// `points` has the ends of every stretch.
pub fn marked_point(trip: Descent, points: [Vector]) -> Vector {
  weakest = trip.yarn.weakest()
  (points[weakest] + points[weakest + 1]) / 2.0
}

// This goes behind the spindle, which it would otherwise wash out just when the pull is greatest.
pub fn draw_glow(pen: Pen, trip: Descent, spot: Placement) {
  strain = min(1.0, F64(trip.strain_percent()) / 100.0)
  glow(pen, spot.position, 16.0 + 60.0 * strain.powi(3), "255 77 109", 0.7 * strain)
}

pub fn draw(pen: Pen, trip: Descent, spot: Placement, spindle: Circle, lens: Camera) {
  if spot.centimeters_above == 0.0 {
    ring(pen, spot.position, 10.0, 5.5, "#1a1020")
    ring(pen, spot.position, 10.0, 3.0, color)
  } else {
    up = spot.centimeters_above.sign()
    disc(pen, spot.position, 11.5, color)
    polygon(
      pen,
      [at(0.0, -6.0 * up), at(6.0, 4.0 * up), at(-6.0, 4.0 * up)].map(it => it + spot.position),
      "#1a1020",
    )
  }

  is_urgent = trip.strain_percent() >= narrow_percent
  draw_tag(pen, caption(trip, spot), spot.position, spindle, lens, is_urgent)
}

fn draw_tag(pen: Pen, text: Str, mark: Vector, spindle: Circle, lens: Camera, is_urgent: Bool) {
  pen.font = "600 12px system-ui, sans-serif"
  MarkTag { center, half } = MarkTag(mark, pen.measure_text(text).width, spindle, lens)
  backing = if is_urgent { color } else { "rgb(26 16 32 / 0.8)" }
  line(pen, center - at(half, 0.0), center + at(half, 0.0), 21.0, backing)
  pen.text_align = :center
  pen.fill_style = if is_urgent { "#1a1020" } else { "#ffc9d2" }
  pen.fill_text(text, center.x, center.y + 4.0, max_width: 2.0 * half)
}
