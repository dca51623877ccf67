// A run with its camera and effects, frame by frame, to tell a test what the canvas should show.
import ../draw/effects { Effects }
import ../rules/recording { controls_at }
import ./run { Run }

pub data Replay { run: Run, extras: Effects }

// The effects start afresh, as they do at a start or a join.
pub fn Replay.new(run: Run) -> Replay { Replay { run, extras: Effects(run.trip) } }

// Page tests run at 25 frames a second, so a frame has 10 ticks, and a beat has 6 frames. `moves`
// is the whole recording, and this carries on from wherever it has got to.
pub fn Replay.play(edit self, moves: Str, frames: Int) {
  for _ in 0..frames {
    @extras.advance(@run.place, @run.trip, 0.04)
    for _ in 0..10 {
      events = @run.tick(controls_at(moves, @run.trip.ticks))
      for event in events { @extras.react(event, @run.trip) }
    }
  }
}
