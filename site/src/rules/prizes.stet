// What a landing wins, and the best that has been done in each mill.
import json { Json }
import ../words
import ./descent { Descent }
import ./mill { Plan }

pub type Rosette = every_tuft | no_kinks | under_par
pub Rosette is Json

pub fn Rosette.label(self, plan: Plan) -> Text {
  match self {
    :every_tuft => "Every tuft"
    :no_kinks => "No kinks"
    :under_par => "Under {plan.par_seconds}{words.tie}s"
  }
}

pub fn rosettes_for(trip: Descent, plan: Plan) -> List<Rosette> {
  spec has_landed = trip.outcome() == :landed
  claim result.has(:every_tuft) == (has_landed and trip.tufts.size == 0)
  claim result.has(:no_kinks) == (has_landed and every it in trip.yarn.stretches { it.twist < 150 })
  claim result.has(:under_par) == (has_landed and trip.ticks * 4 < plan.par_seconds * 1000)

  if trip.outcome() != :landed { return [] }
  Rosette.all.filter(rosette => match rosette {
    :every_tuft => trip.tufts.is_empty()
    :no_kinks => not trip.yarn.stretches.any(it => it.is_kinked())
    :under_par => trip.milliseconds() < plan.par_seconds * 1000
  })
}

pub data Best { milliseconds: Size, rosettes: List<Rosette> }
pub Best is Json

// Rosettes may be won on different descents.
pub fn Best.merged(self, landing: Best) -> Best {
  claim result.milliseconds == min(@milliseconds, landing.milliseconds)
  claim every it: Rosette {
    result.rosettes.has(it) == (@rosettes.has(it) or landing.rosettes.has(it))
  }

  Best {
    milliseconds: min(@milliseconds, landing.milliseconds),
    rosettes: @rosettes + landing.rosettes.filter(it => not @rosettes.has(it)),
  }
}
