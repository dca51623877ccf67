// One frame of the game, from the back to the front.
import browser
import ../rules/descent { Descent }
import ../rules/mill { Mill }
import ../rules/vector { Vector }
import ./camera { Camera }
import ./effects { Effects }
import ./fixtures
import ./hanging
import ./mark
import ./outdoors
import ./pen { Pen }
import ./rooms

pub fn draw(pen: Pen, place: Mill, trip: Descent, extras: Effects, lens: Camera) {
  outdoors.draw_sky(pen, lens, place.depth())
  pen.save()
  pen.scale(lens.scale(), lens.scale())
  pen.translate(-lens.top_left().x, -lens.top_left().y)
  rooms.draw_all(pen, place, lens, extras.seconds)
  for breeze in place.breezes {
    rooms.draw_breeze(pen, breeze, extras.seconds, mill.gust(trip.seconds()))
  }

  fixtures.draw_solids(pen, place, lens)
  fixtures.draw_hook(pen, place.hook())
  outdoors.draw_shell(pen, place, lens, extras.seconds)
  for tuft in trip.tufts { fixtures.draw_tuft(pen, tuft, extras.seconds) }
  weakest = draw_spindle_and_yarn(pen, trip, extras, lens)
  fixtures.draw_basket(pen, place.basket)
  extras.draw_specks(pen)
  pen.restore()

  extras.draw_notes(pen, lens)
  mark.draw(pen, trip, weakest, lens)
}

// Returns where the weakest stretch was drawn.
fn draw_spindle_and_yarn(pen: Pen, trip: Descent, extras: Effects, lens: Camera) -> Vector {
  if extras.wreck is some(broken) {
    broken.draw(pen)
    hanging.draw_spindle(pen, trip, broken.spindle.position, extras.whorl_turn)
    return broken.frayed_end()
  }

  points = hanging.yarn_points(trip)
  if trip.outcome() == :underway { hanging.draw_swing_guide(pen, trip) }
  hanging.draw_yarn(pen, trip, points, lens)
  hanging.draw_spindle(pen, trip, trip.spindle.position, extras.whorl_turn)
  mark.marked_point(trip, points)
}
