// The finished skein, wound outward round two pegs so that every stretch of it can be seen.
import browser
import math { pi }
import ../rules/skein { Skein, Tag, TagKind }
import ../rules/stretch { Stretch }
import ../rules/vector { Vector, at, toward }
import ./mark
import ./pen { Pen, box, disc, glow, line, polygon, ring }
import ./tags { Outline, Tagging }
import ./wool { Lie }

// The picture's size. A canvas of any size with these proportions can show it. The 36 and 17 in
// tags.stet and result.css must agree with them.
pub const width = 720.0
pub const height = 340.0
expect width * 17.0 == height * 36.0

const stretch_length = 24.0
const inner_radius = 46.0
const loop_gap = 15.0
const zoom = 2.2

// The pegs are this far either side of the middle. A longer yarn is wound on a longer hank, which
// keeps the skein about the shape of its picture.
fn peg_offset(stretches: Size) -> F64 { 112.0 + 5.2 * F64(stretches).sqrt() }

// The point that's this far along the winding. Each half of a loop is a straight and then a curve.
fn point_at(distance: F64, offset: F64) -> Vector {
  var left = distance, radius = inner_radius, side = 1.0
  loop {
    if left < 2.0 * offset { return at(left - offset, -radius) * side }
    left -= 2.0 * offset
    curve = pi * (radius + loop_gap / 4.0)
    if left < curve {
      share = left / curve
      return (at(offset, 0.0) + toward(pi * (share - 0.5)) * (radius + share * loop_gap / 2.0))
        * side
    }

    left -= curve
    radius += loop_gap / 2.0
    side = -side
  }
}

// Where each stretch lies. Hand-wound yarn is never quite straight.
fn winding(stretches: Size) -> List<Lie> {
  List.filled_by(stretches, i => {
    [from, middle, to] = [F64(i), F64(i) + 0.5, F64(i) + 1.0].map(
      place => point_at(place * stretch_length, peg_offset(stretches))
        + at(0.0, 1.6 * (place * 0.55).sin())
    ) else never
    Lie { from, to, bend: middle - (from + to) / 2.0 }
  })
}

// Nothing that's drawn for a stretch is farther than this from its middle. That takes in a slub,
// the ring, a kink's pigtail and a knot's ends.
fn reach_of(yarn: Stretch) -> F64 {
  if yarn.is_kinked() or yarn.is_knotted { 30.0 } else { 18.0 }
}

fn outline_of(made: Skein, lies: [Lie]) -> Outline {
  offset = peg_offset(lies.size)
  var reach = inner_radius
  for i, lie in lies {
    middle = lie.point(0.5)
    from_pegs = (middle - middle.nearest_on(at(-offset, 0.0), at(offset, 0.0))).length()
    reach = max(reach, from_pegs + reach_of(made.stretches[i]))
  }

  Outline { offset: whole(offset), reach: whole(reach) }
}

fn whole(length: F64) -> Size { length.ceil().to_int_clamped(0, 999_999) }

// Where everything lies, measured from the middle of the picture before it's scaled to fit.
pub type Hank { made: Skein, lies: List<Lie>, tagging: Tagging }
  // Every tag has a spot to be drawn at.
  claim @tagging.spots.size == @made.tags.size

pub fn Hank.new(made: Skein) -> Hank {
  lies = winding(made.stretches.size)
  tagging = tags.place(made.tags.map(it => lies[it.at].point(0.5)), outline_of(made, lies))
  Hank { made, lies, tagging }
}

fn Hank.scale(self) -> F64 { height / 2.0 / F64(@tagging.half_height) }

fn Hank.center_in_picture(self, pen: Pen) {
  pen.translate(width / 2.0, height / 2.0)
  pen.scale(@scale(), @scale())
}

// Draws just the yarn. Stretches overlap, so they'd look beaded if they were dimmed one at a time,
// and `draw` dims a whole sheet of them instead.
pub fn Hank.draw_sheet(self, pen: Pen) {
  @center_in_picture(pen)
  draw_yarn(pen, @made, @lies)
}

// `wound` runs from 0 to 1 as the yarn is wound on. The result hides the mill's own mark, so the
// ring and the tags are there from the start, on yarn that's dim until it has been wound.
pub fn Hank.draw(self, pen: Pen, title: Str, detail: Str, wound: F64, sheet: HTMLCanvasElement?) {
  box(pen, 0.0, 0.0, width, height, "#171020")
  glow(pen, at(width, height) / 2.0, width * 0.55, "150 90 130", 0.36)
  pen.save()
  @center_in_picture(pen)
  draw_frame(pen, peg_offset(@lies.size), title, detail)
  if wound < 1.0 and sheet is some(all_yarn) {
    (across, down) = (width / @scale(), height / @scale())
    pen.global_alpha = 0.4
    pen.draw_image(all_yarn, -across / 2.0, -down / 2.0, across, down)
    pen.global_alpha = 1
  }

  draw_yarn(pen, @made, @lies[..(F64(@lies.size) * wound).to_int_clamped(0, @lies.size)])
  @draw_marks(pen)
  pen.restore()
}

fn draw_frame(pen: Pen, offset: F64, title: Str, detail: Str) {
  line(pen, at(-offset, 0.0), at(offset, 0.0), 2.0 * inner_radius - 14.0, "#8a5a30")
  line(pen, at(-offset, 0.0), at(offset, 0.0), 2.0 * inner_radius - 22.0, "#c08f55")
  for x in [-offset - 14.0, offset + 14.0] { disc(pen, at(x, 0.0), 6.0, "#5c3414") }

  // The label takes all the room between the pegs, so that it can be read on a phone.
  box(pen, -offset, -32.0, 2.0 * offset, 64.0, "#f6ecd6")
  pen.text_align = :center
  pen.fill_style = "#3a2530"
  pen.font = "italic 34px Georgia, serif"
  pen.fill_text(title, 0, -3)
  pen.font = "27px Georgia, serif"
  pen.fill_text(detail, 0, 24, max_width: 2.0 * offset - 12.0)
}

// Slubs go over the plain yarn, then kinks, and then repairs, so that a later loop can't hide them.
fn draw_yarn(pen: Pen, made: Skein, take lies: List<Lie>) {
  if made.is_broken and edit lies.get(made.weakest) is some(gap) {
    gap = Lie { from: gap.from, to: gap.point(0.1) }
  }

  for i, lie in lies { wool.draw_strand(pen, made.stretches[i], lie, zoom, i) }
  for i, lie in lies {
    if made.stretches[i].is_slub() { wool.draw_strand(pen, made.stretches[i], lie, zoom, i) }
  }

  for i, lie in lies {
    if made.stretches[i].is_kinked() { wool.draw_kink(pen, made.stretches[i], lie, zoom, i) }
  }

  for i, lie in lies { wool.draw_repairs(pen, made.stretches[i], lie, zoom) }
}

fn Hank.draw_marks(self, pen: Pen) {
  positions = @tagging.spots.map(it => it.position())
  for i, tag in @made.tags {
    line(pen, @lies[tag.at].point(0.5), positions[i], 1.5, tag_color(tag.kind))
  }

  pen.font = "700 12px system-ui, sans-serif"
  for i, tag in @made.tags { draw_tag(pen, tag, positions[i]) }
  ring(pen, @lies[@made.weakest].point(0.5), 14.0, 7.0, "#1a1020")
  ring(pen, @lies[@made.weakest].point(0.5), 14.0, 4.0, mark.color)
}

// The lists in result.css have the same colors and shapes.
table tag_color(kind: TagKind) -> Str {
  :escape => "#fff3d0"
  :join   => wool.stitch_color
}

fn draw_tag(pen: Pen, tag: Tag, position: Vector) {
  radius = F64(tags.radius)
  match tag.kind {
    :escape => {
      disc(pen, position, radius, "#1a1020")
      disc(pen, position, radius - 2.0, tag_color(tag.kind))
    }
    :join => {
      corners = [at(1.0, 0.0), at(0.0, 1.0), at(-1.0, 0.0), at(0.0, -1.0)]
      polygon(pen, corners.map(it => position + it * radius), tag_color(tag.kind))
    }
  }

  pen.fill_style = "#1a1020"
  pen.fill_text(tag.label(), position.x, position.y + 4.3, max_width: 17.0)
}
