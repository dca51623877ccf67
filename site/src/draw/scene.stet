// One frame of the game, from the back to the front.
import browser
import ../rules/descent { Descent }
import ../rules/mill { Mill }
import ./camera { Camera }
import ./fixtures
import ./hanging
import ./pen { Pen, box }

pub fn draw(pen: Pen, place: Mill, trip: Descent, lens: Camera) {
  box(pen, 0.0, 0.0, lens.width, lens.height, "#241c30")
  pen.save()
  pen.scale(lens.scale(), lens.scale())
  pen.translate(-lens.top_left().x, -lens.top_left().y)
  fixtures.draw_solids(pen, place, lens)
  fixtures.draw_hook(pen, place.hook())
  for tuft in trip.tufts { fixtures.draw_tuft(pen, tuft, trip.seconds()) }
  hanging.draw_yarn(pen, trip, hanging.yarn_points(trip), lens)
  hanging.draw_spindle(pen, trip, trip.spindle.position, trip.seconds() * 12.0)
  fixtures.draw_basket(pen, place.basket)
  pen.restore()
}
