// The game that's being played.
import ./controls
import ./rules/descent { Descent, Event }
import ./rules/mill { Mill }
import ./rules/mills
import ./rules/spinner { tick_ms }

pub var place = Mill(mills.plans[0])
pub var trip = Descent(@place)

task play {
  var last_frame = await Window.next_frame()
  var owed_ms = 0.0
  loop {
    now = await Window.next_frame()

    // A hidden tab gets no frames, so a long gap counts as a short one.
    owed_ms += min(now - last_frame, 100.0)
    last_frame = now
    var events = List<Event>()
    while owed_ms >= F64(tick_ms) {
      @trip.step(@place, controls.wanted, edit events)
      owed_ms -= F64(tick_ms)
    }
  }
}
