// The mark on the stretch that's nearest to breaking. It's drawn last, and in the screen's own
// pixels, so that nothing covers it and it can be read on a phone. Only its open ring may lie on
// the spindle.
import browser
import ../rules/descent { Descent }
import ../rules/escapes { narrow_percent }
import ../rules/vector { Vector, at }
import ../words
import ./camera { Camera, Circle }
import ./pen { Pen, disc, glow, line, polygon, ring }

pub const color = "#ff4d6d"
const edge_margin = 20.0

// The ring's outer edge is just inside this.
const mark_radius = 13.0

// A tag's edge is just inside this, from the line that its words lie along.
const tag_radius = 12.0

// Where the mark goes on the screen. If its stretch is out of sight, or under a sign or the
// advice, it waits at the nearest edge of what can be seen, and beside the spindle if that's there.
data Placement { position: Vector, centimeters_above: F64 }

fn placement(stretch: Vector, spindle: Circle, lens: Camera) -> Placement {
  exact = lens.to_screen(stretch)

  // Slack or broken yarn can stray into a wall.
  side = lens.margin + mark_radius
  var x = max(side, min(exact.x, lens.width - side))
  y = max(lens.head + edge_margin, min(exact.y, lens.clear_height() - edge_margin))
  if y != exact.y and spindle.is_near(at(x, y), mark_radius, mark_radius) {
    (left, right) = spindle.either_side(mark_radius)
    is_left_better = x < spindle.center.x - 1.0 or right > lens.width - side
    x = if is_left_better and left >= side { left } else { right }
  }

  Placement { position: at(x, y), centimeters_above: (y - exact.y) / lens.scale() }
}

fn caption(trip: Descent, spot: Placement) -> Text {
  what = if trip.outcome() == :snapped { "Broke here" } else { "Weakest" }
  distance = words.meters(spot.centimeters_above.abs().to_int_clamped(0, 999_999))
  place = if spot.centimeters_above >= 10.0 {
    " · {distance} up"
  } else if spot.centimeters_above <= -10.0 {
    " · {distance} down"
  } else {
    ""
  }

  "{what} · {trip.yarn.strength()} g{place}"
}

// `points` has the ends of every stretch.
pub fn marked_point(trip: Descent, points: [Vector]) -> Vector {
  weakest = trip.yarn.weakest()
  (points[weakest] + points[weakest + 1]) / 2.0
}

// This goes behind the spindle, which it would otherwise wash out just when the pull is greatest.
pub fn draw_glow(pen: Pen, trip: Descent, stretch: Vector, spindle: Circle, lens: Camera) {
  spot = placement(stretch, spindle, lens)
  strain = min(1.0, F64(trip.strain_percent()) / 100.0)
  glow(pen, spot.position, 16.0 + 60.0 * strain.powi(3), "255 77 109", 0.7 * strain)
}

pub fn draw(pen: Pen, trip: Descent, stretch: Vector, spindle: Circle, lens: Camera) {
  spot = placement(stretch, spindle, lens)
  if spot.centimeters_above == 0.0 {
    ring(pen, spot.position, 10.0, 5.5, "#1a1020")
    ring(pen, spot.position, 10.0, 3.0, color)
  } else {
    up = spot.centimeters_above.sign()
    disc(pen, spot.position, 11.5, color)
    polygon(
      pen,
      [at(0.0, -6.0 * up), at(6.0, 4.0 * up), at(-6.0, 4.0 * up)].map(it => it + spot.position),
      "#1a1020",
    )
  }

  is_urgent = trip.strain_percent() >= narrow_percent
  draw_tag(pen, caption(trip, spot), spot.position, spindle, lens, is_urgent)
}

// A tag's words reach `half` either way from its middle, and are squeezed if they need more.
data Tag { center: Vector, half: F64 }

// The tag goes beside the mark if it fits there, or else under or over it, or else past the
// spindle. If it fits nowhere, it goes where it's least squeezed.
fn tag_for(mark: Vector, text_width: F64, spindle: Circle, lens: Camera) -> Tag {
  avoided = [
    Circle { center: mark, radius: 18.0 },
    Circle { ..spindle, radius: spindle.radius + 3.0 },
  ]
  past = spindle.radius + tag_radius
  rows = [mark.y, mark.y + 27.0, mark.y - 27.0, spindle.center.y - past, spindle.center.y + past]
  var best = Tag { center: mark, half: -1.0 }
  for row in rows {
    y = max(lens.head + tag_radius, min(row, lens.clear_height() - tag_radius))
    tags = gaps_at(y, avoided, lens).map(((left, right)) => {
      half = min(text_width / 2.0, (right - left) / 2.0 - tag_radius)
      reach = half + tag_radius
      Tag { center: at(max(left + reach, min(mark.x, right - reach)), y), half }
    })

    // The nearest comes first, and of two that are as near, the one on the right.
    for tag in tags.sorted_by(it => (it.center.x - mark.x - 1.0).abs()) {
      if tag.half > best.half { best = tag }
    }
  }

  best
}

// The ends of each part of a row that's free for a tag.
fn gaps_at(y: F64, avoided: [Circle], lens: Camera) -> List<(F64, F64)> {
  var gaps = List<(F64, F64)>(), from = lens.margin
  for it in avoided.sorted_by(circle => circle.center.x - circle.radius) {
    if (it.center.y - y).abs() >= it.radius + 8.0 { continue }
    gaps.push((from, it.center.x - it.radius))
    from = max(from, it.center.x + it.radius)
  }

  gaps.push((from, lens.width - lens.margin))
  gaps
}

fn draw_tag(pen: Pen, text: Str, mark: Vector, spindle: Circle, lens: Camera, is_urgent: Bool) {
  pen.font = "600 12px system-ui, sans-serif"
  Tag { center, half } = tag_for(mark, pen.measure_text(text).width, spindle, lens)
  backing = if is_urgent { color } else { "rgb(26 16 32 / 0.8)" }
  line(pen, center - at(half, 0.0), center + at(half, 0.0), 21.0, backing)
  pen.text_align = :center
  pen.fill_style = if is_urgent { "#1a1020" } else { "#ffc9d2" }
  pen.fill_text(text, center.x, center.y + 4.0, max_width: 2.0 * half)
}
