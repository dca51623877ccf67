// The player's best results, which are kept in the browser.
import json { Json }
import storage
import ./rules/descent { Descent }
import ./rules/mill { Plan }
import ./rules/prizes { Best, rosettes_for }

// The keys are the mills' names.
data Records { mills: Map<Text, Best> = Map() }
Records is Json

live saved = storage.slot("records", Records {})

pub fn best_in(plan: Plan) -> Best? { @saved.value.mills.get(plan.name) }

pub fn add_landing(trip: Descent, plan: Plan) {
  name = copy plan.name
  landing = Best { milliseconds: trip.milliseconds(), rosettes: rosettes_for(trip, plan) }
  @saved.change(it => it.mills[name] = it.mills.get(name)?.merged(landing) else landing)
}
