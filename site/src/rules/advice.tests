import ./mills { plans, played }

fn advice_after(number: Size, moves: Str) -> Text {
  advice_for(played(number, moves), Mill(plans[number]))
}

test "the advice follows the spindle from room to room" {
  expect advice_after(0, "5").starts_with("Hold Let out")
  expect advice_after(0, "2".repeat(14)).starts_with("Stop short of the floor")
}

test "trouble comes before a room's own advice" {
  expect advice_after(0, "2".repeat(40)).starts_with("The spin has run down")
  expect advice_after(3, "2".repeat(25)).starts_with("Out of fleece")
}
