// A narrow escape is a pull that comes close to breaking the yarn, and then eases off. The watch
// keeps a list of those, and of the breaks that were joined.
import ./spindle

pub const narrow_percent = 85
const eased_percent = 70

// A pull on one stretch, which nearly broke it in an escape, and did break it before a join. `room`
// is where the spindle was then.
pub data Incident { at: Size, pull: Int, strength: Int, room: Size, is_unpicked: Bool = false }

fn Incident.reaches(self, percent: Int) -> Bool { @pull * 100 >= @strength * percent }
fn Incident.spare(self) -> Int { @strength - @pull }

// On the weakest yarn, the spindle's own weight is more than `eased_percent` of the strength.
fn Incident.is_eased(self) -> Bool {
  not @reaches(if @pull <= spindle.weight { narrow_percent } else { eased_percent })
}

fn Incident.note_size(edit self, stretches: Size) {
  if @at >= stretches { @is_unpicked = true }
}

pub type Watch {
  pub readonly escapes: List<Incident> = [],
  // The worst moment so far of a close call that isn't over.
  pub readonly close_call: Incident? = none,
  pub readonly joins: List<Incident> = [],
}
  // Nothing is called a narrow escape that wasn't one.
  claim every escape in @escapes { is_narrow(escape.pull, escape.strength) }
  claim if @close_call is some(call) { is_narrow(call.pull, call.strength) }
  claim every method { keeps_all(old @escapes, @escapes) }
  claim every method { keeps_all(old @joins, @joins) }
  claim every method except [note_join] { @joins.size == old @joins.size }

pub spec fn is_narrow(pull: Int, strength: Int) -> Bool { pull * 100 >= strength * 85 }

// None is lost or rewritten, though its stretch may have been unpicked since.
pub spec fn keeps_all(before: [Incident], after: [Incident]) -> Bool {
  before.size <= after.size and every i, it in before {
    after[i] == it or after[i] == Incident { ..it, is_unpicked: true }
  }
}

pub fn Watch.new() -> Watch { Watch {} }

// The yarn now has this many stretches, so any after those have been unpicked.
pub fn Watch.note_size(edit self, stretches: Size) {
  claim @escapes.size == old @escapes.size
  claim every i, before in old @escapes {
    @escapes[i].is_unpicked == (before.is_unpicked or before.at >= stretches)
  }

  claim every i, before in old @joins {
    @joins[i].is_unpicked == (before.is_unpicked or before.at >= stretches)
  }

  for edit escape in @escapes { escape.note_size(stretches) }
  for edit join in @joins { join.note_size(stretches) }
  if edit @close_call is some(call) { call.note_size(stretches) }
}

// The close call that ended in the snap is no escape.
pub fn Watch.note_join(edit self, join: Incident) {
  claim @joins == old @joins + [join] and @escapes == old @escapes and @close_call is none

  @close_call = none
  @joins.push(join)
}

// Takes the state of the yarn at one moment, and returns an escape if one has just ended.
pub fn Watch.note(edit self, moment: Incident) -> Incident? {
  proved require moment.strength > 0
  spec has_eased = moment.pull * 100 < moment.strength * 70
    or (moment.pull <= 50 and not is_narrow(moment.pull, moment.strength))
  claim result == if has_eased { old @close_call } else { none }
  claim @escapes == if result is some(escape) { old @escapes + [escape] } else { old @escapes }
  claim (@close_call is none)
    == (has_eased or (old @close_call is none and not is_narrow(moment.pull, moment.strength)))

  // Of a close call's narrow moments, it keeps the one with the least to spare.
  claim if @close_call is some(worst) {
    (worst == moment or old @close_call == worst)
      and (if is_narrow(moment.pull, moment.strength) { worst.spare() <= moment.spare() })
      and (if old @close_call is some(before) { worst.spare() <= before.spare() })
  }

  if moment.is_eased() { return @end_close_call() }
  is_worst = if @close_call is some(worst) { moment.spare() < worst.spare() } else { true }
  if moment.reaches(narrow_percent) and is_worst { @close_call = moment }
  none
}

// Returns the escape, if there was a close call.
pub fn Watch.end_close_call(edit self) -> Incident? {
  @escapes.push(try @close_call)
  @close_call.take()
}
