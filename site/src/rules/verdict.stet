// What the player is told about the yarn when a descent is over.
import ../words
import ./descent { Descent }
import ./skein { Fault, Skein }
import ./yarn

table lesson(fault: Fault) -> Str {
  :thin      => "That stretch was hurried, and came out thin."
  :loose     => "That stretch had too little twist. Brush the beams to keep the spin up."
  :overswung => "The yarn was sound, but that was too much for it. Swing lower, and keep it taut."
}

pub fn verdict_on(trip: Descent) -> Text {
  spec stretches = trip.yarn.stretches

  // It gives the pull on the gauge, and the stretch that snapped.
  claim if trip.yarn.snap is some(snap) {
    result.starts_with(
      "A pull of {trip.pull} g broke a stretch that held {stretches[snap.at].strength()} g, "
        + "{words.meters(trip.yarn.length_before(snap.at))} from the hook."
    )
  }

  claim every at in 0..stretches.size {
    if trip.yarn.snap is none and yarn.is_marked(stretches, at) {
      result
        == "The ring marks the weakest stretch, "
          + "{words.meters(trip.yarn.length_before(at))} from the hook. "
          + "It holds {stretches[at].strength()} g."
    }
  }

  made = Skein(trip)
  line = trip.yarn
  place = "{words.meters(line.length_before(made.weakest))} from the hook"
  snap = line.snap
    else return "The ring marks the weakest stretch, {place}. It holds {line.strength()} g."
  "A pull of {snap.pull} g broke a stretch that held {line.strength()} g, {place}. {lesson(made.fault())}"
}
