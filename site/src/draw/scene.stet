// One frame of the game, from the back to the front.
import browser
import ../rules/descent { Descent }
import ../rules/mill { Mill }
import ./camera { Camera }
import ./fixtures
import ./hanging
import ./mark
import ./outdoors
import ./pen { Pen }
import ./rooms

pub fn draw(pen: Pen, place: Mill, trip: Descent, lens: Camera) {
  seconds = trip.seconds()
  outdoors.draw_sky(pen, lens, place.depth())
  pen.save()
  pen.scale(lens.scale(), lens.scale())
  pen.translate(-lens.top_left().x, -lens.top_left().y)
  rooms.draw_all(pen, place, lens, seconds)
  for breeze in place.breezes { rooms.draw_breeze(pen, breeze, seconds) }
  fixtures.draw_solids(pen, place, lens)
  fixtures.draw_hook(pen, place.hook())
  outdoors.draw_shell(pen, place, lens, seconds)
  for tuft in trip.tufts { fixtures.draw_tuft(pen, tuft, seconds) }
  points = hanging.yarn_points(trip)
  hanging.draw_swing_guide(pen, trip)
  hanging.draw_yarn(pen, trip, points, lens)
  hanging.draw_spindle(pen, trip, trip.spindle.position, seconds * 12.0)
  fixtures.draw_basket(pen, place.basket)
  pen.restore()
  mark.draw(pen, trip, points, lens)
}
