// The yarn and the fleece that it's made from. Only this file can change either, and its claims are
// the game's three rules.
import ./stretch { Dye, Fleece, Stretch, Twist, even_fleece, firm_twist, kink_twist }

// The spindle starts on a leader of stout yarn, which can't be unpicked.
pub const leader_size = 12
const leader = Stretch { fleece: 11, twist: 60 }
pub const leader_fleece = leader_size * 11

// Twist from the spindle runs this many stretches up the yarn.
const twist_reach = 14

// A join leaves no stretch that holds fewer grams than this, so the spindle can hang on it.
const least_joined_strength = 60

pub data Snap { at: Size, pull: Int }

pub type Yarn {
  // The first stretch is at the hook, and the last is at the spindle.
  pub readonly stretches: List<Stretch>,
  pub readonly unspun: Int,
  pub readonly collected: Int,
  pub readonly dye: Dye = :cream,
  pub readonly snap: Snap? = none,
}
  // Every unit of fleece collected is either unspun or in the yarn.
  claim @unspun >= 0 and @collected == @unspun + @stretches.sum(it => it.fleece)
  // A break is at the marked stretch, and came from a pull that was more than it could bear.
  claim if @snap is some(snap) {
    is_marked(@stretches, snap.at) and snap.pull > @stretches[snap.at].strength()
  }
  claim @stretches.size >= leader_size
  // The leader stays sound, so a join can always go back to it.
  claim every at in 0..leader_size { @stretches[at].fleece == 11 and @stretches[at].twist >= 60 }
  // Whatever is done to the yarn, short of a repair, it's still the yarn that the player spun.
  claim every method except [darn, join] { is_same_yarn(old @stretches, @stretches) }
  // Broken yarn stays as it broke, until it's joined.
  claim every method except [join] {
    if old @snap is not none { @stretches == old @stretches and @snap == old @snap }
  }

// At most one stretch has come or gone, at the spindle's end. All the others keep their place,
// their fleece, their color and their repairs, and none has lost any twist or strength.
pub spec fn is_same_yarn(before: [Stretch], after: [Stretch]) -> Bool {
  before.size - 1 <= after.size <= before.size + 1 and every at in 0..min(before.size, after.size) {
    after[at].fleece == before[at].fleece
      and after[at].dye == before[at].dye
      and after[at].is_darned == before[at].is_darned
      and after[at].is_knotted == before[at].is_knotted
      and after[at].twist >= before[at].twist
      and after[at].strength() >= before[at].strength()
  }
}

// The same stretches, with just this one darned.
pub spec fn with_darn(stretches: [Stretch], at: Int) -> [Stretch] {
  stretches[..at] + [stretches[at].darned()] + stretches[at + 1..]
}

// Stretches have only gone from the spindle's end. The one that snapped, if it remains, is knotted,
// and darned if it needed that. All the others are just as they were.
pub spec fn is_joined(before: [Stretch], after: [Stretch], snapped: Int) -> Bool {
  after.size <= before.size and every at, it in after {
    it
      == if at == snapped {
        Stretch { ..before[at].darned(), is_knotted: true }
      } else {
        before[at]
      }
  }
}

pub spec fn is_weakest(stretches: [Stretch], at: Int) -> Bool {
  0 <= at < stretches.size
    and every other in stretches { stretches[at].strength() <= other.strength() }
}

// Only one stretch can be the oldest of the weakest.
pub spec fn is_marked(stretches: [Stretch], at: Int) -> Bool {
  is_weakest(stretches, at)
    and every earlier in 0..at { stretches[earlier].strength() > stretches[at].strength() }
}

pub fn Yarn.new(unspun: u16) -> Yarn {
  claim result.collected == unspun + leader_fleece and result.snap is none

  Yarn {
    stretches: List.filled(leader_size, leader),
    unspun,
    collected: Int(unspun) + leader_fleece,
  }
}

pub fn Yarn.spun(self) -> Int {
  claim result + @unspun == @collected

  @stretches.sum(it => it.fleece)
}

// In centimeters.
pub fn Yarn.length(self) -> Int { @stretches.sum(it => it.length()) }

// How far along the yarn a stretch begins, in centimeters.
pub fn Yarn.length_before(self, at: Size) -> Int { @stretches[..at].sum(it => it.length()) }

// The fewest stretches that reach this far, counting all of the leader, or none if they're too few.
pub fn Yarn.stretches_to_reach(self, centimeters: F64) -> Size? {
  claim if result is some(count) { leader_size <= count <= @stretches.size }

  for count in leader_size..=@stretches.size {
    if F64(@length_before(count)) >= centimeters { return count }
  }

  none
}

// The position of the stretch to mark. They all bear the same pull, so the weakest is the nearest
// to breaking. Of several that are equally weak, it's the oldest.
pub fn Yarn.weakest(self) -> Size {
  claim is_marked(@stretches, result)
  claim if @snap is some(snap) { result == snap.at }

  var found = 0
  for at, candidate in @stretches {
    if candidate.strength() < @stretches[found].strength() { found = at }
  }

  found
}

pub fn Yarn.marked(self) -> Stretch { @stretches[@weakest()] }

// The greatest pull that the whole yarn can bear, in grams.
pub fn Yarn.strength(self) -> Int {
  claim @stretches.map(it => it.strength()).min() == result

  @stretches[@weakest()].strength()
}

// Puts a pull on the yarn, which is the only way to break it.
pub fn Yarn.bear(edit self, pull: Int) {
  claim identical(self, Yarn { ..old self, snap: @snap })
  claim if old @snap is not none { @snap == old @snap }
  claim if old @snap is none {
    (@snap is none) == every it in @stretches { pull <= it.strength() }
  }

  // It never breaks anywhere but at the mark.
  claim if old @snap is none and @snap is some(snap) {
    snap.at == (old self).weakest() and snap.pull == pull
  }

  if @snap is none and pull > @strength() { @snap = Snap { at: @weakest(), pull } }
}

// A new tuft goes on top of the supply, so the yarn takes its color from here on.
pub fn Yarn.gather(edit self, fleece: u16, dye: Dye) {
  claim @collected == old @collected + fleece
  claim @stretches == old @stretches and @snap == old @snap and @dye == dye

  @unspun += fleece
  @collected += fleece
  @dye = dye
}

// The last few wisps can't be drafted, so running out never leaves a thin stretch by surprise.
pub fn Yarn.has_fleece(self) -> Bool { @unspun >= even_fleece }

// Adds a stretch, and returns false if it can't.
pub fn Yarn.draft(edit self, wanted: Fleece, twist: Twist) -> Bool {
  claim result == (old @snap is none and old @unspun >= even_fleece)
  claim @stretches.size == old @stretches.size + (if result { 1 } else { 0 })
  claim @stretches[..old @stretches.size] == old @stretches
  claim @collected == old @collected and @snap == old @snap
  claim if result {
    @stretches.last() == Stretch { fleece: min(wanted, old @unspun), twist, dye: old @dye }
  }

  // Running out never makes a thin stretch.
  claim if result and @stretches.last() is some(newest) and newest.is_thin() {
    newest.fleece == wanted
  }

  if @snap is not none or not @has_fleece() { return false }
  fleece = min(wanted, @unspun)
  @stretches.push(Stretch { fleece, twist, dye: @dye })
  @unspun -= fleece
  true
}

// Teases the newest stretch back into fleece, and returns it.
pub fn Yarn.unpick(edit self) -> Stretch? {
  claim (result is none) == (old @snap is not none or old @stretches.size == leader_size)
  claim @collected == old @collected and @snap == old @snap
  claim if result is none { identical(self, old self) }

  // The newest stretch alone goes, and all of its fleece comes back.
  claim if result is some(newest) {
    old @stretches == @stretches + [newest] and @unspun == old @unspun + newest.fleece
  }

  if @snap is not none or @stretches.size == leader_size { return none }
  newest = try @stretches.pop()
  @unspun += newest.fleece
  newest
}

// Darns the marked stretch, and returns false if it doesn't need it or that can't be paid for.
pub fn Yarn.darn(edit self) -> Bool {
  spec before = (old self).marked()
  spec cost = max(0, 10 - before.fleece)
  claim result
    == (old @snap is none and (before.fleece < 10 or before.twist < 40) and cost <= old @unspun)
  claim if not result { identical(self, old self) }
  claim @collected == old @collected and @snap == old @snap

  // The marked stretch alone changes, and the supply pays for just what even yarn needs.
  claim if result {
    @stretches == with_darn(old @stretches, (old self).weakest()) and @unspun == old @unspun - cost
  }

  at = @weakest()
  worn = copy @stretches[at]
  if @snap is not none or not worn.needs_darning() or worn.darning_cost() > @unspun { return false }
  @stretches[at] = worn.darned()
  @unspun -= worn.darning_cost()
  true
}

// Mends a snap, and unpicks all but the first `kept` stretches. Returns false, and leaves the yarn
// broken, if the snapped stretch's darn can't be paid for or the yarn would be too weak.
pub fn Yarn.join(edit self, kept: Size) -> Bool {
  proved require leader_size <= kept <= @stretches.size
  claim if not result { identical(self, old self) }
  claim @collected == old @collected and @dye == old @dye
  claim if old @snap is none { not result }
  claim if old @snap is some(snap) {
    cost = if snap.at < kept { max(0, 10 - old @stretches[snap.at].fleece) } else { 0 }
    supply = old @unspun + old @stretches[kept..].sum(it => it.fleece)
    result
        == (cost <= supply
          and every at in 0..kept { at == snap.at or old @stretches[at].strength() >= 60 })
      and if result {
        is_joined(old @stretches, @stretches, snap.at) and @unspun == supply - cost
      }
  }

  claim if result {
    @snap is none and @stretches.size == kept and every it in @stretches { it.strength() >= 60 }
  }

  snap = @snap else return false
  var joined = @stretches[..kept].list()
  var supply = @unspun + @stretches[kept..].sum(it => it.fleece)
  if edit joined.get(snap.at) is some(broken) {
    supply -= broken.darning_cost()
    broken = Stretch { ..broken.darned(), is_knotted: true }
  }

  if supply < 0 or joined.any(it => it.strength() < least_joined_strength) { return false }
  @stretches = joined
  @unspun = supply
  @snap = none
  true
}

// Adds a little twist near the spindle, but takes no stretch past `limit`. Returns whether that
// made a kink.
pub fn Yarn.wind_up(edit self, amount: Twist, limit: Twist) -> Bool {
  claim @unspun == old @unspun and @collected == old @collected and @snap == old @snap
  claim @stretches.size == old @stretches.size

  // Only new yarn near the spindle takes twist, and only as much as was offered.
  claim every at, before in old @stretches {
    if @stretches[at] != before {
      at >= leader_size
        and at >= @stretches.size - twist_reach
        and @stretches[at].twist <= min(before.twist + amount, limit)
    }
  }

  // While any loose yarn in reach can take the twist, some loose yarn gets it.
  claim every at, waiting in old @stretches {
    if old @snap is none
        and amount > 0
        and at >= max(leader_size, @stretches.size - twist_reach)
        and waiting.is_loose()
        and waiting.twist < limit {
      any other, before in old @stretches {
        before.is_loose() and @stretches[other].twist > before.twist
      }
    }
  }

  claim result
    == any at, before in old @stretches { @stretches[at].is_kinked() and not before.is_kinked() }

  // A kink shortens the line, and no other twist changes its length.
  claim if result { @length() < old @length() } else { @length() == old @length() }

  if @snap is not none { return false }
  at = @next_to_twist(limit) else return false
  if @stretches[at].twist >= limit { return false }
  @stretches[at].twist = min(@stretches[at].twist + amount, limit)
  @stretches[at].is_kinked()
}

// Twist firms up any loose yarn in its reach first, as far as `limit` allows. After that it piles
// up at the spindle.
fn Yarn.next_to_twist(self, limit: Twist) -> Size? {
  from = max(leader_size, @stretches.size - twist_reach)
  near = @stretches[from..]
  at = near.find_where(it => it.twist < min(firm_twist, limit))
    else try near.find_last_where(it => it.twist < kink_twist)
  from + at
}
