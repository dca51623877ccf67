// The game that's being played, and the loop that moves it on.
import browser
import ./controls
import ./draw/effects { Effects }
import ./records
import ./rules/descent { Controls, Descent, Event }
import ./rules/mill { Mill }
import ./rules/mills { plans }
import ./rules/recording
import ./rules/signs { Sign }
import ./rules/spinner { tick_ms }
import ./sound

// The menu has a demo playing behind it. A descent is `ready` until the first press, which starts
// its clock, and again after a join. It's `ending` for a moment before its result is shown.
pub type Phase = menu | ready | playing | paused | ending | finished

const ending_ms = 1800.0

pub var phase = Phase.menu
pub var mill_number: Size = 0
pub var place = Mill(plans[0])
pub var trip = Descent(@place)
pub var extras = Effects(@trip)
pub var sign = Sign(@trip, @place)

// Time that has passed, but doesn't yet add up to a tick.
var owed_ms = 0.0
var ms_since_end = 0.0

pub live is_steering = @phase is :ready | :playing
pub live has_just_joined = @phase == :ready and @trip.ticks > 0
pub live has_sign = @phase != :menu and @sign.is_up(@trip)
pub live has_next_mill = @mill_number + 1 < plans.size

pub fn choose(number: Size) {
  @mill_number = number
  @place = Mill(plans[number])
  reset()
}

pub fn start() {
  sound.wake()
  reset()
  enter(:ready)
}

pub fn start_next_mill() {
  if @has_next_mill { choose(@mill_number + 1) }
  start()
}

pub fn join() {
  if not @trip.can_join() { return }
  @trip.join(@place)
  settle()
  enter(:ready)
}

pub fn show_menu() {
  reset()
  enter(:menu)
}

pub fn pause() {
  if @is_steering { enter(:paused) }
}

pub fn resume() {
  if @phase == :paused {
    enter(if @trip.is_waiting() { :ready } else { :playing })
  }
}

fn reset() {
  @trip = Descent(@place)
  settle()
}

// Clears away all that's left of the last ending, and puts up the sign for where the spindle hangs.
fn settle() {
  @extras = Effects(@trip)
  @sign = Sign(@trip, @place)
  @owed_ms = 0.0
  @ms_since_end = 0.0
}

fn enter(next: Phase) {
  @phase = next

  // A dialog may take the focus, and then the page wouldn't hear a key being let go.
  controls.release_all()

  // A tool that kept the focus would be worked by a stray Enter. A dialog gives the focus back to
  // where it found it, so this can't wait until one has opened, as `Window.focus` would.
  document.element("main#game").focus()
}

task pause_when_away {
  loop {
    await Window.wait_for(["blur"])
    controls.release_all()
    if @phase == :playing { pause() }
  }
}

task run {
  var last_frame = await Window.next_frame()
  loop {
    now = await Window.next_frame()

    // A hidden tab gets no frames, so a long gap counts as a short one.
    advance(min(now - last_frame, 100.0))
    last_frame = now
  }
}

fn advance(milliseconds: F64) {
  is_still = @phase == :menu and Window.matches_media("(prefers-reduced-motion: reduce)")
  if is_still or @phase is :paused | :finished { return }
  @extras.advance(@place, @trip, milliseconds / 1000.0)
  if @trip.outcome() != :underway { return wind_down(milliseconds) }
  if @phase == :ready and controls.wanted != Controls {} { @phase = :playing }
  if @phase == :ready { return }

  if controls.take_darn_break() { @trip.break_off_darning() }
  @owed_ms += milliseconds
  while @owed_ms >= F64(tick_ms) {
    @owed_ms -= F64(tick_ms)
    tick()
  }

  if @phase == :playing and @trip.outcome() != :underway { end() }
}

// A landing is saved at once, in case the player restarts before seeing the result.
fn end() {
  enter(:ending)
  if @trip.outcome() == :landed { records.add_landing(@trip, @place.plan) }
}

fn tick() {
  var events = List<Event>()
  @trip.step(@place, if @phase == :menu { demo_controls() } else { controls.wanted }, edit events)
  for event in events { @extras.react(event, @trip) }
  if @phase == :menu { return }
  @sign.follow(@trip, @place)
  for event in events { sound.react(event, @trip) }
  sound.follow_strain(@trip)
}

fn demo_controls() -> Controls {
  recording.controls_at(recording.demos[@mill_number], @trip.ticks)
}

fn wind_down(milliseconds: F64) {
  @ms_since_end += milliseconds
  if @ms_since_end < ending_ms { return }
  if @phase == :menu { reset() }
  if @phase == :ending { enter(:finished) }
}
