// The mark on the stretch that's nearest to breaking. It's drawn last, and in the screen's own
// pixels, so that nothing covers it and it can be read on a phone.
import browser
import ../rules/descent { Descent }
import ../rules/escapes { narrow_percent }
import ../rules/vector { Vector, at }
import ../words
import ./camera { Camera }
import ./pen { Pen, disc, glow, line, polygon, ring }

pub const color = "#ff4d6d"
const edge_margin = 20.0

// The ring's outer edge is just inside this.
const mark_radius = 13.0

// Where the mark goes on the screen. If its stretch is out of sight, or under a sign or the
// advice, it waits at the nearest edge of what can be seen.
data Placement { position: Vector, centimeters_above: F64 }

fn placement(stretch: Vector, lens: Camera) -> Placement {
  exact = lens.to_screen(stretch)

  // Slack or broken yarn can stray into a wall.
  side = lens.margin + mark_radius
  x = max(side, min(exact.x, lens.width - side))
  y = max(lens.head + edge_margin, min(exact.y, lens.clear_height() - edge_margin))
  Placement { position: at(x, y), centimeters_above: (y - exact.y) / lens.scale() }
}

fn caption(trip: Descent, spot: Placement) -> Text {
  what = if trip.outcome() == :snapped { "Broke here" } else { "Weakest" }
  distance = words.meters(spot.centimeters_above.abs().to_int_clamped(0, 999_999))
  place = if spot.centimeters_above >= 10.0 {
    " · {distance} up"
  } else if spot.centimeters_above <= -10.0 {
    " · {distance} down"
  } else {
    ""
  }

  "{what} · {trip.yarn.strength()} g{place}"
}

// `points` has the ends of every stretch.
pub fn marked_point(trip: Descent, points: [Vector]) -> Vector {
  weakest = trip.yarn.weakest()
  (points[weakest] + points[weakest + 1]) / 2.0
}

pub fn draw(pen: Pen, trip: Descent, stretch: Vector, lens: Camera) {
  spot = placement(stretch, lens)
  strain = min(1.0, F64(trip.strain_percent()) / 100.0)
  glow(pen, spot.position, 16.0 + 60.0 * strain.powi(3), "255 77 109", 0.7 * strain)
  if spot.centimeters_above == 0.0 {
    ring(pen, spot.position, 10.0, 5.5, "#1a1020")
    ring(pen, spot.position, 10.0, 3.0, color)
  } else {
    up = spot.centimeters_above.sign()
    disc(pen, spot.position, 11.5, color)
    polygon(
      pen,
      [at(0.0, -6.0 * up), at(6.0, 4.0 * up), at(-6.0, 4.0 * up)].map(it => it + spot.position),
      "#1a1020",
    )
  }

  is_urgent = trip.strain_percent() >= narrow_percent
  draw_tag(pen, caption(trip, spot), spot.position, lens, is_urgent)
}

// The middle of a tag that reaches `half` either way. It goes to the right of the mark if it fits
// there, or else to the left, or else under it.
fn tag_center(beside: Vector, half: F64, lens: Camera) -> Vector {
  (least, most) = (lens.margin + half + 12.0, lens.width - lens.margin - half - 12.0)
  for x in [beside.x + half + 30.0, beside.x - half - 30.0] {
    if least <= x <= most { return at(x, beside.y) }
  }

  at(
    max(least, min(beside.x, most)),
    beside.y + (if beside.y < lens.clear_height() - 50.0 { 27.0 } else { -27.0 }),
  )
}

// Half the width of a tag's words, which are squeezed if they wouldn't fit between the panels.
fn half_of_tag(text_width: F64, lens: Camera) -> F64 {
  max(1.0, min(text_width / 2.0, lens.width / 2.0 - lens.margin - 12.0))
}

fn draw_tag(pen: Pen, text: Str, beside: Vector, lens: Camera, is_urgent: Bool) {
  pen.font = "600 12px system-ui, sans-serif"
  half = half_of_tag(pen.measure_text(text).width, lens)
  center = tag_center(beside, half, lens)
  backing = if is_urgent { color } else { "rgb(26 16 32 / 0.8)" }
  line(pen, center - at(half, 0.0), center + at(half, 0.0), 21.0, backing)
  pen.text_align = :center
  pen.fill_style = if is_urgent { "#1a1020" } else { "#ffc9d2" }
  pen.fill_text(text, center.x, center.y + 4.0, max_width: 2.0 * half)
}
