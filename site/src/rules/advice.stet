// One line of help, for wherever the spindle is and whatever has gone wrong.
import ../words
import ./descent { Descent, Hindrance, joining_ms }
import ./mill { Mill }
import ./spinner { low_spin }

// A stretch that holds fewer grams than this matters more than a room's own advice.
const frail = 120

table while_darning(hindrance: Hindrance?) -> Str {
  none               => "Darning the marked stretch. Keep holding to mend the next."
  :no_need           => "Nothing needs darning: the marked stretch is neither thin nor loose."
  :low_spin          => "The spin is too low to darn. Brush a golden beam to get it up to 40."
  :too_little_fleece => "There's too little fleece for this darn. Gather a tuft, or climb to unpick some."
}

pub fn advice_for(trip: Descent, place: Mill, is_darning: Bool = false) -> Text {
  if trip.can_join() {
    return "Snapped! Join the yarn to carry on, for {joining_ms / 1000}{words.tie}s on the clock."
  }

  if trip.outcome() != :underway { return "" }
  if is_darning { return while_darning(trip.hindrance()) }
  if trip.is_waiting() and not trip.watch.joins.is_empty() {
    return "Joined. The clock waits for your next press."
  }

  if not trip.yarn.has_fleece() {
    return "Out of fleece. Swing to a tuft, or climb to unpick some yarn and spin it finer."
  }

  if trip.spinner.spin < low_spin / 2.0 {
    return "The spin has run down, so new yarn will be weak. Climb or swing to a golden beam."
  }

  own = place.rooms[place.room_at(trip.spindle.position.y)].storey.advice
  if trip.hindrance() is none and (own.is_empty() or trip.yarn.strength() < frail) {
    return "The marked stretch is weak. Hold Darn to mend it, however far away it is."
  }

  own
}
