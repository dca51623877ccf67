import ../testing/moves { reckless, rest }
import ../testing/run { Run }
import ./mills { plans }
import ./prizes { Rosette }
import ./recording { demos }

test "a line can't break between the verdict's distance and its unit" {
  expect verdict_on(Run(0, reckless).trip).contains("3.4\u{a0}m")
}

fn has_loose_unit(text: Str) -> Bool {
  text.split(' ').list().any(word => word.replace(",", "").replace(".", "") is "g" | "m" | "s")
}

test "no verdict or rosette has a unit that could begin a line" {
  (number, moves) = each((0, demos[0]), (0, reckless), (1, "44444666666111666"))
  expect not has_loose_unit(verdict_on(Run(number, moves + rest).trip))
  expect not Rosette.all.any(it => has_loose_unit(it.label(plans[number])))
}
