// The yarn that a descent made, and its story.
import ./descent { Descent }
import ./escapes { Incident }
import ./stretch { Stretch }
import ./yarn

// Why the stretch that broke couldn't take the pull.
pub type Fault = thin | loose | overswung

pub type TagKind = escape | join

// `number` counts from 0 among the tags of its kind. A tag is tied on `at` the stretch that nearly
// went, or that snapped. If that has been unpicked, the tag goes at the same place in the yarn that
// replaced it, or else at the end.
pub data Tag { kind: TagKind, number: Size, incident: Incident, at: Size }

// Escapes are numbered, so joins have letters.
pub fn Tag.label(self) -> Text {
  match @kind {
    :escape => "{@number + 1}"
    :join => ["A", "B", "C"][@number]
  }
}

pub data Skein { stretches: List<Stretch>, tags: List<Tag>, weakest: Size, is_broken: Bool }

pub fn Skein.new(trip: Descent) -> Skein {
  claim result.stretches == trip.yarn.stretches

  // Every narrow escape has a tag, in the order that they happened, and then so does every join.
  claim result.tags.size == trip.watch.escapes.size + trip.watch.joins.size
  claim every i, escape in trip.watch.escapes {
    tag = result.tags[i]
    tag.kind == :escape and tag.number == i and tag.incident == escape
  }

  claim every i, join in trip.watch.joins {
    tag = result.tags[trip.watch.escapes.size + i]
    tag.kind == :join and tag.number == i and tag.incident == join
  }

  // A tag is on its own stretch, as long as that's still in the yarn. A join's is then on its knot.
  claim every tag in result.tags { tag.at == min(tag.incident.at, result.stretches.size - 1) }
  claim every tag in result.tags { tag.incident.is_unpicked or tag.at == tag.incident.at }
  claim every tag in result.tags {
    if tag.kind == :join {
      tag.incident.is_unpicked or result.stretches[tag.at].is_knotted
    }
  }

  // The ring is on the marked stretch, which is the one that snapped if any did.
  claim yarn.is_marked(result.stretches, result.weakest)
  claim result.is_broken == (trip.yarn.snap is not none)
  claim if trip.yarn.snap is some(snap) { result.weakest == snap.at }

  last = trip.yarn.stretches.size - 1
  Skein {
    stretches: trip.yarn.stretches,
    tags: tags_for(:escape, trip.watch.escapes, last) + tags_for(:join, trip.watch.joins, last),
    weakest: trip.yarn.weakest(),
    is_broken: trip.outcome() == :snapped,
  }
}

fn tags_for(kind: TagKind, incidents: [Incident], last: Size) -> List<Tag> {
  List.filled_by(incidents.size, number => {
    incident = incidents[number]
    Tag { kind, number, incident, at: min(incident.at, last) }
  })
}

pub fn Skein.tags_of(self, kind: TagKind) -> List<Tag> { @tags.filter(it => it.kind == kind) }
pub fn Skein.slubs(self) -> Size { @stretches.count(it => it.is_slub()) }
pub fn Skein.kinks(self) -> Size { @stretches.count(it => it.is_kinked()) }
pub fn Skein.darns(self) -> Size { @stretches.count(it => it.is_darned) }

// In centimeters, rounded up to a tenth of a meter so that one thin kink isn't shown as nothing.
pub fn Skein.thin_length(self) -> Int {
  @stretches.filter(it => it.is_thin()).sum(it => it.length()).ceil_div(10) * 10
}

// If the stretch was both thin and loose, this is whichever cost it more.
pub fn Skein.fault(self) -> Fault {
  // The blame agrees with the figures, where lengths are given in whole tenths of a meter.
  claim if result == :thin { @stretches[@weakest].is_thin() and @thin_length() >= 10 }
  claim if result == :loose { @stretches[@weakest].is_loose() }
  claim (result == :overswung)
    == not (@stretches[@weakest].is_thin() or @stretches[@weakest].is_loose())

  worst = @stretches[@weakest]
  if_firm = Stretch { ..worst, twist: stretch.firm_twist }.strength()
  if_even = Stretch { ..worst, fleece: max(worst.fleece, stretch.even_fleece) }.strength()
  if max(if_firm, if_even) == worst.strength() { return :overswung }
  if if_firm > if_even { :loose } else { :thin }
}
