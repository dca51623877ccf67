// The finished skein, wound outward round two pegs so that every stretch of it can be seen.
import browser
import math { pi }
import ../rules/skein { Skein }
import ../rules/vector { Vector, at, toward }
import ./mark
import ./pen { Pen, box, disc, glow, line, ring }
import ./wool { Lie }

// The picture's size. A canvas of any size with these proportions can show it.
pub const width = 720.0
pub const height = 340.0

const stretch_length = 24.0
const inner_radius = 46.0
const loop_gap = 15.0
const zoom = 2.2
const tag_color = "#fff3d0"

// The pegs are this far either side of the middle. A longer yarn is wound on a longer hank.
fn peg_offset(stretches: Size) -> F64 { (F64(stretches) * 0.8).clamp(80.0, 210.0) }

// The point that's this far along the winding. Each half of a loop is a straight and then a curve.
fn point_at(distance: F64, offset: F64) -> Vector {
  var left = distance, radius = inner_radius, side = 1.0
  loop {
    if left < 2.0 * offset { return at(left - offset, -radius) * side }
    left -= 2.0 * offset
    curve = pi * (radius + loop_gap / 4.0)
    if left < curve {
      share = left / curve
      return (at(offset, 0.0) + toward(pi * (share - 0.5)) * (radius + share * loop_gap / 2.0))
        * side
    }

    left -= curve
    radius += loop_gap / 2.0
    side = -side
  }
}

// Where each stretch lies. Hand-wound yarn is never quite straight.
fn winding(stretches: Size) -> List<Lie> {
  List.filled_by(stretches, i => {
    [from, middle, to] = [F64(i), F64(i) + 0.5, F64(i) + 1.0].map(
      place => point_at(place * stretch_length, peg_offset(stretches))
        + at(0.0, 1.6 * (place * 0.55).sin())
    ) else never
    Lie { from, to, bend: middle - (from + to) / 2.0 }
  })
}

// The scale at which the winding fits the picture, with room round it for tags.
fn fit(lies: [Lie]) -> F64 {
  across = lies.map(it => it.from.x.abs()).max() else 0.0
  down = lies.map(it => it.from.y.abs()).max() else 0.0
  min(1.5, min(width / 2.0 / (across + 44.0), height / 2.0 / (down + 44.0)))
}

// `wound` runs from 0 to 1 as the yarn is wound on, and the tags are tied on at the end.
pub fn draw(pen: Pen, made: Skein, title: Str, detail: Str, wound: F64) {
  box(pen, 0.0, 0.0, width, height, "#171020")
  glow(pen, at(width, height) / 2.0, width * 0.55, "150 90 130", 0.36)
  lies = winding(made.stretches.size)
  pen.save()
  pen.translate(width / 2.0, height / 2.0)
  pen.scale(fit(lies), fit(lies))
  draw_frame(pen, peg_offset(made.stretches.size), title, detail)
  draw_yarn(
    pen,
    made,
    lies[..(F64(made.stretches.size) * wound).to_int_clamped(0, made.stretches.size)],
  )
  if wound >= 1.0 { draw_marks(pen, made, lies) }
  pen.restore()
}

fn draw_frame(pen: Pen, offset: F64, title: Str, detail: Str) {
  line(pen, at(-offset, 0.0), at(offset, 0.0), 2.0 * inner_radius - 14.0, "#8a5a30")
  line(pen, at(-offset, 0.0), at(offset, 0.0), 2.0 * inner_radius - 22.0, "#c08f55")
  for x in [-offset - 14.0, offset + 14.0] { disc(pen, at(x, 0.0), 6.0, "#5c3414") }
  box(pen, -78.0, -27.0, 156.0, 54.0, "#f6ecd6")
  pen.text_align = :center
  pen.fill_style = "#3a2530"
  pen.font = "italic 22px Georgia, serif"
  pen.fill_text(title, 0, -1)
  pen.font = "13px Georgia, serif"
  pen.fill_text(detail, 0, 17)
}

// Slubs and kinks are drawn again at the end, so that a later loop can't hide one.
fn draw_yarn(pen: Pen, made: Skein, lies: [Lie]) {
  for is_second_pass in [false, true] {
    for i, lie in lies {
      yarn = made.stretches[i]
      if is_second_pass and not (yarn.is_slub() or yarn.is_kinked()) { continue }
      is_gap = made.is_broken and i == made.weakest
      wool.draw_stretch(
        pen,
        yarn,
        if is_gap { Lie { from: lie.from, to: lie.point(0.1) } } else { lie },
        zoom,
        i,
      )
    }
  }
}

// Tags on the same stretch fan out round it, so that each can be read.
fn tag_positions(made: Skein, lies: [Lie]) -> List<Vector> {
  List.filled_by(made.tags.size, i => {
    tied_at = made.tags[i].at
    earlier = made.tags[..i].count(it => it.at == tied_at)
    outward = (lies[tied_at].from - lies[tied_at].to).turned().angle()
    lies[tied_at].point(0.5)
      + toward(outward + 0.72 * F64(earlier)) * (33.0 + 22.0 * F64(earlier / 8))
  })
}

fn draw_marks(pen: Pen, made: Skein, lies: [Lie]) {
  positions = tag_positions(made, lies)
  for i, tag in made.tags {
    line(pen, lies[tag.at].point(0.5), positions[i], 1.5, tag_color)
  }

  pen.font = "700 12px system-ui, sans-serif"
  for i, position in positions {
    disc(pen, position, 12.0, "#1a1020")
    disc(pen, position, 10.0, tag_color)
    pen.fill_style = "#1a1020"
    pen.fill_text("{i + 1}", position.x, position.y + 4.3)
  }

  ring(pen, lies[made.weakest].point(0.5), 14.0, 7.0, "#1a1020")
  ring(pen, lies[made.weakest].point(0.5), 14.0, 4.0, mark.color)
}
