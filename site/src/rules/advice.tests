import ../testing/moves { hurried, rash, rest }
import ../testing/run { Run, darn, loose_run }

fn advice_after(number: Size, moves: Str) -> Text {
  run = Run(number, moves + rest)
  advice_for(run.trip, run.place)
}

test "the advice follows the spindle from room to room" {
  expect advice_after(0, "5").starts_with("Hold Let out")
  expect advice_after(0, "2".repeat(14)).starts_with("Stop short of the floor")
}

test "trouble comes before a room's own advice" {
  expect advice_after(0, "2".repeat(40)).starts_with("The spin has run down")
  expect advice_after(3, "2".repeat(25)).starts_with("Out of fleece")
}

fn advice_in(run: Run) -> Text { advice_for(run.trip, run.place, is_darning: true) }

test "while Darn is held, the advice gives the first reason that nothing is darned" {
  // This has run out of fleece and of spin, but its yarn is even.
  var spent = Run(3, "2".repeat(25))
  spent.hold(darn, 60_000)
  expect spent.trip.spinner.spin < 40.0 and spent.trip.yarn.unspun < 10
  expect advice_in(spent).starts_with("Nothing needs darning")

  var short = Run(3, "2222222222222bbbb55555")
  expect advice_in(short).starts_with("Darning the marked stretch")
  short.hold(darn, 10_000)
  expect advice_in(short).starts_with("There's too little fleece")
  short.hold(darn, 60_000)
  expect advice_in(short).starts_with("The spin is too low")
  expect advice_in(loose_run(3000)).starts_with("The spin is too low")
}

test "Darn is suggested for a frail stretch, but not if it wouldn't work" {
  var run = Run(3, hurried)
  expect advice_for(run.trip, run.place).contains("Hold Darn")
  run.play("5".repeat(200))
  expect run.trip.yarn.strength() == 72 and not advice_for(run.trip, run.place).contains("Darn")
}

test "a stretch that's only a little weak doesn't displace a room's own advice" {
  var run = loose_run(4000)
  expect advice_for(run.trip, run.place).starts_with("Stop short of the floor")
  run.place.rooms[1].storey.advice = ""
  expect advice_for(run.trip, run.place).contains("Hold Darn")
}

test "a snap's advice offers a join while there's one left, and then says that the clock waits" {
  var run = Run(1, rash)
  for _ in 0..3 {
    expect advice_for(run.trip, run.place).contains("Join the yarn to carry on, for 10\u{a0}s")
    run.join()
    expect advice_for(run.trip, run.place).starts_with("Joined. The clock waits")
    run.play(rash)
  }

  expect advice_for(run.trip, run.place) == ""
}
