import ../rules/mills { plans, played }
import ../playing { reckless }

test "after a snap the spindle falls to the floor, and the camera goes to the frayed end" {
  place = Mill(plans[0])
  trip = played(0, reckless)
  var extras = Effects(trip)
  extras.react(:snapped, trip)
  for _ in 0..40 { extras.advance(place, trip, 0.1) }
  broken = extras.wreck else panic("there's no wreck")
  expect broken.spindle.position.y > trip.spindle.position.y + 100.0
  expect broken.spindle.position.y < place.depth()
  expect extras.focus.is_near(broken.frayed_end().y + look_ahead, 2.0)
  expect extras.specks.is_empty()
}
