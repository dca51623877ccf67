// The one way for a test to play a descent without a page. To play on the page, see playing.tests.
import ../rules/descent { Controls, Descent, Event }
import ../rules/mill { Mill }
import ../rules/mills { plans }
import ../rules/recording { controls_for, ticks_a_beat }
import ../rules/spinner { steady_pace, tick_ms }
import ../words

pub const darn = Controls { is_darning: true }

// A descent with its mill.
pub data Run { place: Mill, trip: Descent }

// Starts in one of the game's mills, and plays these moves.
pub fn Run.new(number: Size, moves: Str) -> Run {
  var run = Run.start_in(Mill(plans[number]))
  run.play(moves)
  run
}

pub fn Run.start_in(place: Mill) -> Run { Run { place, trip: Descent(place) } }

// Returns what happened. Once the descent is over, a tick does nothing.
pub fn Run.tick(edit self, controls: Controls) -> List<Event> {
  var events = List<Event>()
  @trip.step(@place, controls, edit events)
  events
}

pub fn Run.hold(edit self, controls: Controls, milliseconds: Int) {
  for _ in 0..milliseconds / tick_ms { _ = @tick(controls) }
}

pub fn Run.play(edit self, moves: Str) {
  for move in moves.bytes { @hold(controls_for(move), ticks_a_beat * tick_ms) }
}

pub fn Run.join(edit self) { @trip.join(@place) }

// What the page's clock would show.
pub fn Run.clock(self) -> Text { words.seconds(@trip.milliseconds()).replace(words.tie, " ") }

// The marked stretch's strength, and how many whole tenths of a meter it is from the hook.
pub fn Run.mark(self) -> (Int, Int) {
  (@trip.yarn.strength(), @trip.yarn.length_before(@trip.yarn.weakest()) / 10)
}

pub fn Run.darns(self) -> Int { @trip.yarn.stretches.count(it => it.is_darned) }

// A minute's wait runs the spin down, so the yarn comes out loose.
pub fn loose_run(letting_out_ms: Int) -> Run {
  var run = Run(0, "")
  run.hold(Controls {}, 60_000)
  run.hold(Controls { pace: steady_pace }, letting_out_ms)
  run.hold(Controls {}, 4000)
  run
}
