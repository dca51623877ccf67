// All that moves on the screen without being part of the game: the camera, sparks and short notes.
import browser
import math { tau }
import ../rules/descent { Descent, Event }
import ../rules/mill { Mill }
import ../rules/stretch { Dye }
import ../rules/vector { Vector, at, toward }
import ./camera { Camera, Circle }
import ./mark
import ./pen { Pen, disc, scatter }
import ./wool
import ./wreck { Wreck }

// The camera looks this far below the spindle, since that's where it's going.
const look_ahead = 40.0
const speck_seconds = 0.7
const note_seconds = 1.8

data Speck { position: Vector, velocity: Vector, color: Text, age: F64 = 0.0 }
data Note { position: Vector, text: Text, color: Text, age: F64 = 0.0 }

pub type Effects {
  // The height that the camera is looking at.
  pub readonly focus: F64,
  // This runs on while the descent is waiting or over, so that the machines keep turning.
  pub readonly seconds: F64 = 0.0,
  pub readonly whorl_turn: F64 = 0.0,
  pub readonly wreck: Wreck? = none,
  specks: List<Speck> = [],
  specks_made: Int = 0,
  // A new note replaces the old one, so that they can't pile up on each other.
  note: Note? = none,
}

pub fn Effects.new(trip: Descent) -> Effects {
  Effects { focus: trip.spindle.position.y + look_ahead }
}

pub fn Effects.react(edit self, event: Event, trip: Descent) {
  here = trip.spindle.position
  match event {
    :gathered(tuft) => {
      @burst(tuft.position, wool.color_of(tuft.dye), 18)
      @say(tuft.position, "+{tuft.fleece} fleece", wool.color_of(tuft.dye))
    }
    :brushed(point) => if trip.ticks % 5 == 0 { @burst(point, "#ffd27a", 1) }
    :kinked => if @note is none { @say(here, "Kink", "#ff9a5c") }
    :darned => @burst(here, wool.stitch_color, 4)
    :escaped(escape) => @say(here, "Narrow escape! {escape.pull} of {escape.strength} g", "#ffc9d2")
    :landed => for dye in Dye.all { @burst(here, wool.color_of(dye), 9) }
    :snapped => {
      broken = Wreck(trip)
      @burst(broken.frayed_end(), mark.color, 24)
      @wreck = broken
    }
  }
}

fn Effects.burst(edit self, position: Vector, color: Str, count: Int) {
  for _ in 0..count {
    @specks_made += 1
    velocity =
      toward(scatter(@specks_made) * tau) * (60.0 + 200.0 * scatter(-@specks_made)) - at(0.0, 90.0)
    @specks.push(Speck { position, velocity, color })
  }
}

fn Effects.say(edit self, position: Vector, text: Str, color: Str) {
  @note = Note { position, text, color }
}

pub fn Effects.advance(edit self, place: Mill, trip: Descent, seconds: F64) {
  @seconds += seconds
  if trip.outcome() == :underway { @whorl_turn += (1.0 + trip.spinner.spin * 0.2) * seconds }
  if edit @wreck is some(broken) { broken.advance(place.solids, seconds) }

  subject = @wreck?.focus() else trip.spindle.position
  @focus += (subject.y + look_ahead - @focus) * (1.0 - (-3.5 * seconds).exp())

  for edit speck in @specks {
    speck.age += seconds
    speck.velocity.y += 420.0 * seconds
    speck.position += speck.velocity * seconds
  }

  @specks.retain(it => it.age < speck_seconds)
  if edit @note is some(note) { note.age += seconds }
  if @note is some(note) and note.age >= note_seconds { @note = none }
}

pub fn Effects.draw_specks(self, pen: Pen) {
  for speck in @specks {
    disc(pen, speck.position, 3.4 * (1.0 - speck.age / speck_seconds), speck.color)
  }
}

// A note drifts up, but stops short of a sign, which would hide it in a short window. The spindle
// may be there too, and then the note goes beside it. It needs `half` pixels of room either way.
fn Note.on_screen(self, half: F64, spindle: Circle, lens: Camera) -> Vector {
  spot = lens.to_screen(@position) - at(0.0, 44.0 + 26.0 * @age)
  x = max(half, min(spot.x, lens.width - half))
  y = lens.head + 16.0
  if lens.head == 0.0 or spot.y >= y { return at(x, spot.y) }
  if not spindle.is_near(at(x, y - 4.0), half, 10.0) { return at(x, y) }

  // The left is tried first, since the mark and its tag try the right.
  (left, right) = spindle.either_side(half)
  at(if left - half >= lens.margin { left } else { right }, y)
}

// This is in the screen's own pixels.
pub fn Effects.draw_note(self, pen: Pen, spindle: Circle, lens: Camera) {
  note = @note else return
  pen.font = "700 15px system-ui, sans-serif"
  pen.text_align = :center
  pen.stroke_style = "#1a1020"
  pen.line_width = 4
  spot = note.on_screen(pen.measure_text(note.text).width / 2.0 + 8.0, spindle, lens)
  pen.global_alpha = min(1.0, 3.0 * (note_seconds - note.age))
  pen.fill_style = note.color
  pen.stroke_text(note.text, spot.x, spot.y)
  pen.fill_text(note.text, spot.x, spot.y)
  pen.global_alpha = 1
}
