import ../testing/moves { rest }
import ../testing/run { Run }
import ./mill
import ./mills { plans }
import ./recording { demos }
import ./vector { at }

test "a snap wins nothing, even with no kinks and time to spare" {
  trip = Run(0, "bbbbbbbb4444466666" + rest).trip
  expect trip.outcome() == :snapped and rosettes_for(trip, plans[0]) == []
}

test "the first mill's demo takes 11.4 seconds, which is under a par of 12 but not of 11" {
  trip = Run(0, demos[0] + rest).trip
  expect rosettes_for(trip, Plan { ..plans[0], par_seconds: 12 })
    == [:every_tuft, :no_kinks, :under_par]
  expect rosettes_for(trip, Plan { ..plans[0], par_seconds: 11 }) == [:every_tuft, :no_kinks]
}

test "a landing that leaves a tuft behind and kinks the yarn wins neither rosette" {
  beam = mill.Solid { material: :beam, from: at(435.0, 150.0), to: at(435.0, 400.0), radius: 14.0 }
  tuft = mill.Tuft { position: at(50.0, 50.0), fleece: 10, dye: :moss }
  shaft = mill.Storey {
    name: "Shaft",
    machine: :loom,
    height: 600.0,
    exit: 400.0,
    solids: [beam],
    tufts: [tuft],
  }

  plan = Plan { ..plans[0], storeys: [shaft] }
  var run = Run.start_in(mill.Mill(plan))
  run.play("2".repeat(10) + "5".repeat(6) + "2".repeat(20) + rest)
  expect rosettes_for(run.trip, plan) == [:under_par]
}
