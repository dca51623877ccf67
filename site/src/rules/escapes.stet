// A narrow escape is a pull that comes close to breaking the yarn, and then eases off.

pub const narrow_percent = 85
const eased_percent = 70

// `at` is the stretch that nearly went, and `room` is where the spindle was.
pub data Escape { at: Size, pull: Int, strength: Int, room: Size, is_unpicked: Bool = false }

fn Escape.reaches(self, percent: Int) -> Bool { @pull * 100 >= @strength * percent }
fn Escape.spare(self) -> Int { @strength - @pull }

pub type Watch {
  pub readonly escapes: List<Escape> = [],
  // The worst moment so far of a close call that isn't over.
  close_call: Escape? = none,
}

pub fn Watch.new() -> Watch { Watch {} }

// The yarn now has this many stretches, so any after those have been unpicked.
pub fn Watch.note_size(edit self, stretches: Size) {
  for edit escape in @escapes {
    if escape.at >= stretches { escape.is_unpicked = true }
  }

  if edit @close_call is some(call) and call.at >= stretches { call.is_unpicked = true }
}

// Takes the state of the yarn at one moment, and returns an escape if one has just ended.
pub fn Watch.note(edit self, moment: Escape) -> Escape? {
  worst = @close_call else {
    if moment.reaches(narrow_percent) { @close_call = moment }
    return none
  }

  if moment.reaches(eased_percent) {
    if moment.spare() < worst.spare() { @close_call = moment }
    return none
  }

  @escapes.push(worst)
  @close_call.take()
}
