// How fast Climb takes in the line. Hauling adds to the pull, and it also whips up a swing, which
// then throws the spindle against a corner. So Climb eases off for both.
import ./spindle { weight }

// The spare strength is what's left over when the spindle just hangs. Climb slows as the pull takes
// that up, and waits at this share of it, as when the spindle is wedged.
const usable_percent = 60

// A swing this fast halves the pace, in centimeters a second.
const halving_swing = 300

// How much of its full pace Climb may have. The pull and the strength are in grams, and `swing` is
// how fast the spindle is moving across the line.
pub fn pace_percent(pull: Int, strength: Int, swing: Size) -> Int {
  claim 0 <= result <= 100

  // It waits exactly when the pull takes up 60% or more of the strength that's over 50 g.
  claim (result == 0) == (pull > 50 and (pull - 50) * 100 >= (strength - 50) * 60)

  // However weak the yarn is, it can be mended while the spindle hangs still.
  claim if pull <= 50 and swing == 0 { result == 100 }

  calm = halving_swing * halving_swing
  (percent_for_pull(pull, strength) * calm).ceil_div(calm + swing * swing)
}

fn percent_for_pull(pull: Int, strength: Int) -> Int {
  if pull <= weight { return 100 }
  usable = (strength - weight) * usable_percent
  left = usable - (pull - weight) * 100
  if left <= 0 { 0 } else { (left * 100).ceil_div(usable) }
}
