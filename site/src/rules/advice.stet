// One line of help, for wherever the spindle is and whatever has gone wrong.
import ./descent { Descent }
import ./mill { Mill }
import ./spinner { low_spin }

pub fn advice_for(trip: Descent, place: Mill) -> Text {
  if trip.outcome() != :underway { return "" }
  if not trip.yarn.has_fleece() {
    return "Out of fleece. Swing to a tuft, or climb to unpick some yarn and spin it finer."
  }

  if trip.spinner.spin < low_spin / 2.0 {
    return "The spin has run down, so new yarn will be weak. Climb or swing to a golden beam."
  }

  place.rooms[place.room_at(trip.spindle.position.y)].storey.advice
}
