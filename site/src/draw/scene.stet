// One frame of the game, from the back to the front.
import browser
import ../rules/descent { Descent }
import ../rules/mill { Mill }
import ../rules/vector { Vector }
import ./camera { Camera }
import ./effects { Effects }
import ./fixtures
import ./hanging
import ./mark
import ./outdoors
import ./pen { Pen }
import ./rooms

// The camera lags behind the spindle, but never loses it. After a snap it goes to the break
// instead.
pub fn aim(edit lens: Camera, place: Mill, trip: Descent, extras: Effects) {
  lens.look_at(extras.focus, place.depth())
  if extras.wreck is none {
    lens.keep_in_sight(hanging.spindle_outline(trip, trip.spindle.position))
  }
}

pub fn draw(pen: Pen, place: Mill, trip: Descent, extras: Effects, lens: Camera) {
  outdoors.draw_sky(pen, lens, place.depth())
  use_centimeters(pen, lens)
  rooms.draw_all(pen, place, lens, extras.seconds)
  for breeze in place.breezes {
    rooms.draw_breeze(pen, breeze, extras.seconds, mill.gust(trip.seconds()))
  }

  fixtures.draw_solids(pen, place, lens)
  fixtures.draw_hook(pen, place.hook())
  outdoors.draw_shell(pen, place, lens, extras.seconds)
  for tuft in trip.tufts { fixtures.draw_tuft(pen, tuft, extras.seconds) }
  weakest = draw_yarn(pen, trip, extras, lens)
  pen.restore()

  position = extras.wreck?.spindle.position else trip.spindle.position
  spindle = lens.circle_on_screen(hanging.spindle_outline(trip, position))
  spot = mark.placement(weakest, spindle, lens)
  mark.draw_glow(pen, trip, spot)

  use_centimeters(pen, lens)
  hanging.draw_spindle(pen, trip, position, extras.whorl_turn)
  fixtures.draw_basket(pen, place.basket)
  extras.draw_specks(pen)
  pen.restore()

  extras.draw_note(pen, spindle, lens)
  mark.draw(pen, trip, spot, spindle, lens)
}

// Until the pen is restored, it goes by the mill's measures and not by the screen's.
fn use_centimeters(pen: Pen, lens: Camera) {
  pen.save()
  pen.scale(lens.scale(), lens.scale())
  pen.translate(-lens.top_left().x, -lens.top_left().y)
}

// Returns where the weakest stretch was drawn.
fn draw_yarn(pen: Pen, trip: Descent, extras: Effects, lens: Camera) -> Vector {
  if extras.wreck is some(broken) {
    broken.draw(pen)
    return broken.frayed_end()
  }

  points = hanging.yarn_points(trip)
  if trip.outcome() == :underway { hanging.draw_swing_guide(pen, trip) }
  hanging.draw_yarn(pen, trip, points, lens)
  mark.marked_point(trip, points)
}
