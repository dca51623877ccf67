// A narrow escape is a pull that comes close to breaking the yarn, and then eases off. The watch
// keeps a list of those, and of the breaks that were joined.
import ./spindle

pub const narrow_percent = 85
const eased_percent = 70

// `at` is the stretch that nearly went, and `room` is where the spindle was.
pub data Escape { at: Size, pull: Int, strength: Int, room: Size, is_unpicked: Bool = false }

// `at` is the stretch that snapped, and the rest is as it was at the snap.
pub data Join { at: Size, pull: Int, strength: Int, room: Size, is_unpicked: Bool = false }

fn Escape.reaches(self, percent: Int) -> Bool { @pull * 100 >= @strength * percent }
fn Escape.spare(self) -> Int { @strength - @pull }

// On the weakest yarn, the spindle's own weight is more than `eased_percent` of the strength.
fn Escape.is_eased(self) -> Bool {
  not @reaches(if @pull <= spindle.weight { narrow_percent } else { eased_percent })
}

pub type Watch {
  pub readonly escapes: List<Escape> = [],
  // The worst moment so far of a close call that isn't over.
  pub readonly close_call: Escape? = none,
  pub readonly joins: List<Join> = [],
}
  // Nothing is called a narrow escape that wasn't one.
  claim every escape in @escapes { is_narrow(escape.pull, escape.strength) }
  claim if @close_call is some(call) { is_narrow(call.pull, call.strength) }
  claim every method { keeps_escapes(old @escapes, @escapes) }
  claim every method { keeps_joins(old @joins, @joins) }
  claim every method except [note_join] { @joins.size == old @joins.size }

pub spec fn is_narrow(pull: Int, strength: Int) -> Bool { pull * 100 >= strength * 85 }

// No escape is lost or rewritten, though its stretch may have been unpicked since.
pub spec fn keeps_escapes(before: [Escape], after: [Escape]) -> Bool {
  before.size <= after.size and every i, escape in before {
    after[i] == escape or after[i] == Escape { ..escape, is_unpicked: true }
  }
}

pub spec fn keeps_joins(before: [Join], after: [Join]) -> Bool {
  before.size <= after.size and every i, join in before {
    after[i] == join or after[i] == Join { ..join, is_unpicked: true }
  }
}

pub fn Watch.new() -> Watch { Watch {} }

// The yarn now has this many stretches, so any after those have been unpicked.
pub fn Watch.note_size(edit self, stretches: Size) {
  claim @escapes.size == old @escapes.size
  claim every i, before in old @escapes {
    @escapes[i].is_unpicked == (before.is_unpicked or before.at >= stretches)
  }

  claim every i, before in old @joins {
    @joins[i].is_unpicked == (before.is_unpicked or before.at >= stretches)
  }

  for edit join in @joins {
    if join.at >= stretches { join.is_unpicked = true }
  }

  for edit escape in @escapes {
    if escape.at >= stretches { escape.is_unpicked = true }
  }

  if edit @close_call is some(call) and call.at >= stretches { call.is_unpicked = true }
}

// The close call that ended in the snap is no escape.
pub fn Watch.note_join(edit self, join: Join) {
  claim @joins == old @joins + [join] and @escapes == old @escapes and @close_call is none

  @close_call = none
  @joins.push(join)
}

// Takes the state of the yarn at one moment, and returns an escape if one has just ended.
pub fn Watch.note(edit self, moment: Escape) -> Escape? {
  proved require moment.strength > 0
  spec has_eased = moment.pull * 100 < moment.strength * 70
    or (moment.pull <= 50 and not is_narrow(moment.pull, moment.strength))
  claim result == if has_eased { old @close_call } else { none }
  claim @escapes == if result is some(escape) { old @escapes + [escape] } else { old @escapes }
  claim (@close_call is none)
    == (has_eased or (old @close_call is none and not is_narrow(moment.pull, moment.strength)))

  // Of a close call's narrow moments, it keeps the one with the least to spare.
  claim if @close_call is some(worst) {
    (worst == moment or old @close_call == worst)
      and (if is_narrow(moment.pull, moment.strength) { worst.spare() <= moment.spare() })
      and (if old @close_call is some(before) { worst.spare() <= before.spare() })
  }

  if moment.is_eased() { return @end_close_call() }
  is_worst = if @close_call is some(worst) { moment.spare() < worst.spare() } else { true }
  if moment.reaches(narrow_percent) and is_worst { @close_call = moment }
  none
}

// Returns the escape, if there was a close call.
pub fn Watch.end_close_call(edit self) -> Escape? {
  @escapes.push(try @close_call)
  @close_call.take()
}
