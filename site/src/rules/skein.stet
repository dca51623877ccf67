// The yarn that a descent made, and its story.
import ./descent { Descent }
import ./escapes { Incident }
import ./stretch { Stretch }
import ./yarn

// Why the stretch that broke couldn't take the pull.
pub type Fault = thin | loose | overswung

// A tag is tied on at the stretch that nearly went. If that has been unpicked, the tag goes at the
// same place in the yarn that replaced it, or else at the end.
pub data Tag { escape: Incident, at: Size }

// A join's tag goes by the same rules, at the stretch that snapped.
pub data JoinTag { join: Incident, at: Size }

pub data Skein {
  stretches: List<Stretch>,
  tags: List<Tag>,
  joins: List<JoinTag> = [],
  weakest: Size,
  is_broken: Bool,
}

pub fn Skein.new(trip: Descent) -> Skein {
  claim result.stretches == trip.yarn.stretches

  // Every narrow escape has a tag, in the order that they happened, and every tag is on the yarn.
  claim result.tags.size == trip.watch.escapes.size
  claim every i, tag in result.tags {
    tag.escape == trip.watch.escapes[i] and tag.at < result.stretches.size
  }

  // A tag is on the stretch that nearly went, as long as that's still in the yarn.
  claim every tag in result.tags { tag.escape.is_unpicked or tag.at == tag.escape.at }
  claim every tag in result.tags { tag.at == min(tag.escape.at, result.stretches.size - 1) }

  // Every join has a tag too, which is on its knot unless that was unpicked.
  claim result.joins.size == trip.watch.joins.size
  claim every i, tag in result.joins {
    tag.join == trip.watch.joins[i] and tag.at == min(tag.join.at, result.stretches.size - 1)
  }

  claim every tag in result.joins { tag.join.is_unpicked or result.stretches[tag.at].is_knotted }

  // The ring is on the marked stretch, which is the one that snapped if any did.
  claim yarn.is_marked(result.stretches, result.weakest)
  claim result.is_broken == (trip.yarn.snap is not none)
  claim if trip.yarn.snap is some(snap) { result.weakest == snap.at }

  last = trip.yarn.stretches.size - 1
  Skein {
    stretches: trip.yarn.stretches,
    tags: trip.watch.escapes.map(escape => Tag { escape, at: min(escape.at, last) }),
    joins: trip.watch.joins.map(join => JoinTag { join, at: min(join.at, last) }),
    weakest: trip.yarn.weakest(),
    is_broken: trip.outcome() == :snapped,
  }
}

pub fn Skein.slubs(self) -> Size { @stretches.count(it => it.is_slub()) }
pub fn Skein.kinks(self) -> Size { @stretches.count(it => it.is_kinked()) }
pub fn Skein.darns(self) -> Size { @stretches.count(it => it.is_darned) }

// Escapes are numbered, so joins have letters.
pub fn join_letter(position: Size) -> Text { ["A", "B", "C"][position] }

// In centimeters, rounded up to a tenth of a meter so that one thin kink isn't shown as nothing.
pub fn Skein.thin_length(self) -> Int {
  @stretches.filter(it => it.is_thin()).sum(it => it.length()).ceil_div(10) * 10
}

// If the stretch was both thin and loose, this is whichever cost it more.
pub fn Skein.fault(self) -> Fault {
  // The blame agrees with the figures, where lengths are given in whole tenths of a meter.
  claim if result == :thin { @stretches[@weakest].is_thin() and @thin_length() >= 10 }
  claim if result == :loose { @stretches[@weakest].is_loose() }
  claim (result == :overswung)
    == not (@stretches[@weakest].is_thin() or @stretches[@weakest].is_loose())

  worst = @stretches[@weakest]
  if_firm = Stretch { ..worst, twist: stretch.firm_twist }.strength()
  if_even = Stretch { ..worst, fleece: max(worst.fleece, stretch.even_fleece) }.strength()
  if max(if_firm, if_even) == worst.strength() { return :overswung }
  if if_firm > if_even { :loose } else { :thin }
}
