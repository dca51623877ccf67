import ../rules/mills { plans, played }
import ../playing { reckless }

test "after a snap the spindle falls to the floor, and the camera goes to the frayed end" {
  place = Mill(plans[0])
  trip = played(0, reckless)
  var extras = Effects(trip)
  extras.react(:snapped, trip)
  for _ in 0..40 { extras.advance(place, trip, 0.1) }
  broken = extras.wreck else panic("there's no wreck")
  expect broken.spindle.position.y > trip.spindle.position.y + 100.0
  expect broken.spindle.position.y < place.depth()
  expect extras.focus.is_near(broken.frayed_end().y + look_ahead, 2.0)
  expect extras.specks.is_empty()
}

test "a note drifts off the top of the screen, but not under a sign" {
  bare = Camera { width: 844.0, height: 780.0, focus: at(400.0, 390.0) }
  signed = Camera { ..bare, head: 48.0 }
  notes = [200.0, 100.0, 50.0].map(y => Note {
    position: at(400.0, y),
    text: "Kink",
    color: "#fff",
    age: 1.0,
  })

  expect notes.map(it => it.on_screen(bare).y) == [130.0, 30.0, -20.0]
  expect notes.map(it => it.on_screen(signed).y) == [130.0, 64.0, 64.0]
}
