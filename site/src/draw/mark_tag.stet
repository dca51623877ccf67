// Where the words that go with the mark can lie. Every length is in the screen's own pixels.
import ../rules/vector { Vector, at }
import ./camera { Camera, Circle }

// A tag's edge is just inside this, from the line that its words lie along.
const tag_radius = 12.0

// A tag's round end keeps this far from the mark's middle, and this far outside the spindle.
const mark_clearance = 18.0
const spindle_clearance = 3.0

// A row passes over or under the mark or the spindle if it's this much farther off again. With the
// smaller clearance that makes 11, and mark.stet draws a tag 10.5 either side of its row.
const passing_clearance = 8.0

// The rows under and over the mark are just far enough from it to pass.
const row_spacing = mark_clearance + passing_clearance + 1.0

// The words reach `half` either way from the middle, and are squeezed if they need more.
pub data MarkTag { center: Vector, half: F64 }

// The tag goes beside the mark if it fits there, or else under or over it, or else past the
// spindle. If it fits nowhere, it goes where it's least squeezed.
pub fn MarkTag.new(mark: Vector, text_width: F64, spindle: Circle, lens: Camera) -> MarkTag {
  avoided = [
    Circle { center: mark, radius: mark_clearance },
    Circle { ..spindle, radius: spindle.radius + spindle_clearance },
  ]
  past = spindle.radius + tag_radius
  rows = [
    mark.y,
    mark.y + row_spacing,
    mark.y - row_spacing,
    spindle.center.y - past,
    spindle.center.y + past,
  ]
  choices = rows.flat_map(row => {
    y = max(lens.head + tag_radius, min(row, lens.clear_height() - tag_radius))
    in_row = gaps_at(y, avoided, lens).map(((left, right)) => {
      half = min(text_width / 2.0, (right - left) / 2.0 - tag_radius)
      reach = half + tag_radius
      MarkTag { center: at(max(left + reach, min(mark.x, right - reach)), y), half }
    })

    // The nearest comes first, and of two that are as near, the one on the right.
    in_row.sorted_by(it => (it.center.x - mark.x - 1.0).abs())
  })

  // Of those that are equally wide, this takes the first.
  choices.max_by(it => it.half) else panic("every row has a gap")
}

// The ends of each part of a row that's free for a tag. There's at least one, though it may have no
// room in it.
fn gaps_at(y: F64, avoided: [Circle], lens: Camera) -> List<(F64, F64)> {
  var gaps = List<(F64, F64)>(), from = lens.margin
  for it in avoided.sorted_by(circle => circle.center.x - circle.radius) {
    if (it.center.y - y).abs() >= it.radius + passing_clearance { continue }
    gaps.push((from, it.center.x - it.radius))
    from = max(from, it.center.x + it.radius)
  }

  gaps.push((from, lens.width - lens.margin))
  gaps
}
