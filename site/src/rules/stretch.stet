// A stretch is ten centimeters of yarn. Its fleece and its twist decide how much it can hold.

pub const full_length = 10
pub const kinked_length = 3

// The fleece in a stretch that was let out at a steady pace.
pub const even_fleece = 10
const slub_fleece = 15

// With less twist than this the fibers slip, and with kink_twist the yarn doubles back on itself.
pub const firm_twist = 40
pub const kink_twist = 150

const grams_per_fleece = 18

pub type Fleece = Int where 4 <= it <= 18
pub type Twist = Int where 0 <= it <= 200
pub type Dye = cream | madder | weld | woad | moss | heather

pub data Stretch {
  fleece: Fleece,
  twist: Twist,
  dye: Dye = :cream,
  is_darned: Bool = false,
  // A knot shows where the yarn was joined, and adds no strength.
  is_knotted: Bool = false,
}

// The greatest pull that the stretch can bear, in grams.
pub fn Stretch.strength(self) -> Int {
  claim 0 < result <= @fleece * grams_per_fleece
  claim (result == @fleece * grams_per_fleece) == (@twist >= firm_twist)

  grip_percent = 45 + min(@twist, firm_twist) * 55 / firm_twist
  @fleece * grams_per_fleece * grip_percent / 100
}

// How far the stretch reaches, in centimeters.
pub fn Stretch.length(self) -> Int {
  if @is_kinked() { kinked_length } else { full_length }
}

pub fn Stretch.is_kinked(self) -> Bool { @twist >= kink_twist }
pub fn Stretch.is_loose(self) -> Bool { @twist < firm_twist }
pub fn Stretch.is_slub(self) -> Bool { @fleece >= slub_fleece }
pub fn Stretch.is_thin(self) -> Bool { @fleece < even_fleece }

// The stretch as a darn leaves it. One that's neither thin nor loose has nothing to darn.
pub fn Stretch.darned(self) -> Stretch {
  claim if @fleece >= 10 and @twist >= 40 { result == self }
  claim if @fleece < 10 or @twist < 40 {
    result == Stretch { ..self, fleece: max(@fleece, 10), twist: max(@twist, 40), is_darned: true }
  }

  // A darn never weakens a stretch, moves the yarn below it, or leaves it weaker than even yarn.
  claim result.strength() >= max(@strength(), 180) and result.length() == @length()

  if not @needs_darning() { return self }
  Stretch {
    ..self,
    fleece: max(@fleece, even_fleece),
    twist: max(@twist, firm_twist),
    is_darned: true,
  }
}

pub fn Stretch.needs_darning(self) -> Bool { @is_thin() or @is_loose() }

// How much fleece a darn would take.
pub fn Stretch.darning_cost(self) -> Int { @darned().fleece - @fleece }

// Fleece keeps feeding in while a stretch is let out, so a hurried one is thin, and a pause leaves
// a slub.
pub fn fleece_fed_in(milliseconds: Size) -> Fleece {
  // A steady pace takes 100 ms, give or take a tick.
  claim Stretch { fleece: result, twist: firm_twist }.is_thin() == (milliseconds < 95)
  claim Stretch { fleece: result, twist: firm_twist }.is_slub() == (milliseconds >= 700)

  if milliseconds <= 100 { return max(4, (milliseconds + 5) / 10) }
  min(18, even_fleece + (milliseconds - 100) / 120)
}

pub proof fn hurrying_never_strengthens(quick: Size, slow: Size, twist: Twist) {
  require quick <= slow
  claim Stretch { fleece: fleece_fed_in(quick), twist }.strength()
    <= Stretch { fleece: fleece_fed_in(slow), twist }.strength()
}

// Since strength is what the claims about breaking go by, it has to follow the fleece.
pub proof fn thinner_is_always_weaker(thin: Stretch, fleece: Fleece) {
  require fleece > thin.fleece
  claim thin.strength() < Stretch { ..thin, fleece }.strength()
}

pub proof fn stitches_and_knots_add_no_strength(plain: Stretch, is_darned: Bool, is_knotted: Bool) {
  claim Stretch { ..plain, is_darned, is_knotted }.strength() == plain.strength()
}

pub proof fn twisting_never_weakens_or_lengthens(before: Stretch, twist: Twist) {
  require twist >= before.twist
  claim Stretch { ..before, twist }.strength() >= before.strength()
  claim Stretch { ..before, twist }.length() <= before.length()
}
