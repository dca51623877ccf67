// Moves for any test to play, written as in rules/recording.stet. That file has the demos.
import random { Rng }
import ../rules/recording { demos }

// A long hurry and then a swing, which snaps the yarn in Lark Mill.
pub const reckless = "bbbbbbbb55444444666666"

// After that has been joined, this snaps it again.
pub const snapping_again = "bbbb8888"

// This snaps in Teasel Mill's first room.
pub const rash = "2aaa888"

// This leaves the spindle hanging on the thinnest yarn in Thrift Mill.
pub const hurried = "bbbbbbbb55555"

// About a second with nothing held, in which a demo lands or a swing plays out.
pub const rest = "5555"

// Each press is one of the moves `among`, held for a few beats.
pub fn random_presses(
  count: Int,
  edit rng: Rng,
  among: Str = "134679ac",
  fewest_beats: Int = 1,
  most_beats: Int = 7,
) -> Text {
  var moves = ""
  for _ in 0..count {
    move = rng.below(among.size)
    moves.add(among[move..move + 1].repeat(rng.between(fewest_beats, most_beats)))
  }

  moves
}

// Follows a mill's demo for a while, to get deep into it, and then mashes the keys. mills.tests has
// pinned figures that depend on the order of these draws.
pub fn wild_moves(number: Size, presses: Int, edit rng: Rng) -> Text {
  demo = demos[number]
  demo[..rng.below(demo.size)] + random_presses(presses, edit rng)
}
