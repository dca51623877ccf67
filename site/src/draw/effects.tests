import ../testing/moves { reckless }
import ../testing/run { Run }

test "after a snap the spindle falls to the floor, and the camera goes to the frayed end" {
  Run { place, trip } = Run(0, reckless)
  var extras = Effects(trip)
  extras.react(:snapped, trip)
  for _ in 0..40 { extras.advance(place, trip, 0.1) }
  broken = extras.wreck else panic("there's no wreck")
  expect broken.spindle.position.y > trip.spindle.position.y + 100.0
  expect broken.spindle.position.y < place.depth()
  expect extras.focus.is_near(broken.frayed_end().y + look_ahead, 2.0)
  expect extras.specks.is_empty()
}

test "a note drifts off the top of the screen, but not under a sign" {
  bare = Camera { width: 844.0, height: 780.0, focus: at(400.0, 390.0) }
  signed = Camera { ..bare, head: 48.0 }
  aside = Circle { center: at(100.0, 64.0), radius: 8.0 }
  notes = [200.0, 100.0, 50.0].map(y => Note {
    position: at(400.0, y),
    text: "Kink",
    color: "#fff",
    age: 1.0,
  })

  expect notes.map(it => it.on_screen(20.0, aside, bare).y) == [130.0, 30.0, -20.0]
  expect notes.map(it => it.on_screen(20.0, aside, signed).y) == [130.0, 64.0, 64.0]
}

test "a note that a sign has stopped goes beside the spindle, on the left if there's room" {
  lens = Camera { width: 844.0, height: 780.0, focus: at(400.0, 390.0), head: 48.0 }
  places = [400.0, 20.0].map(x => {
    spindle = Circle { center: lens.to_screen(at(x, 60.0)), radius: 8.0 }
    Note { position: at(x, 60.0), text: "Kink", color: "#fff" }.on_screen(20.0, spindle, lens)
  })

  expect places == [at(394.0, 64.0), at(70.0, 64.0)]
}

test "a note lasts 1.8 s, and replaces the last unless it's only of a kink" {
  Run { place, trip } = Run(0, "")
  var extras = Effects(trip)
  extras.react(:kinked, trip)
  expect extras.note?.text == "Kink"
  extras.react(:gathered(place.tufts[0]), trip)
  extras.react(:kinked, trip)
  extras.advance(place, trip, 1.75)
  expect extras.note?.text == "+400 fleece"
  extras.advance(place, trip, 0.1)
  expect extras.note is none
}
