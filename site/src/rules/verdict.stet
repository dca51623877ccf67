// What the player is told about the yarn when a descent is over.
import ../words
import ./descent { Descent }
import ./skein { Fault, Skein }
import ./yarn

table lesson(fault: Fault) -> Str {
  :thin      => "That stretch was hurried, and came out thin."
  :loose     => "That stretch had too little twist. Brush the beams to keep the spin up."
  :overswung => "The yarn was sound, but that was too much for it. Swing lower, and keep it taut."
}

pub fn verdict_on(trip: Descent) -> Text {
  spec stretches = trip.yarn.stretches

  // It gives the pull on the gauge, and the stretch that snapped.
  claim if trip.yarn.snap is some(snap) {
    result.starts_with(
      "A pull of {trip.pull}\u{a0}g broke a stretch that held "
        + "{stretches[snap.at].strength()}\u{a0}g, "
        + "{words.meters(trip.yarn.length_before(snap.at))} from the hook."
    )
  }

  claim every at in 0..stretches.size {
    if trip.yarn.snap is none and yarn.is_marked(stretches, at) {
      result
        == "The ring marks the weakest stretch, "
          + "{words.meters(trip.yarn.length_before(at))} from the hook. "
          + "It holds {stretches[at].strength()}\u{a0}g."
    }
  }

  made = Skein(trip)
  line = trip.yarn
  place = "{words.meters(line.length_before(made.weakest))} from the hook"
  strength = words.grams(line.strength())
  snap = line.snap else return "The ring marks the weakest stretch, {place}. It holds {strength}."
  "A pull of {words.grams(snap.pull)} broke a stretch that held {strength}, {place}. {lesson(made.fault())}"
}
