// Which controls are being held down, by a key, a finger or the mouse.
import ./rules/descent { Controls }
import ./rules/spinner { climbing_pace, fastest_pace, steady_pace }

pub type Control = left | right | climb | let_out | hurry | darn

var keys = Map<Text, Control>()

// Each finger or mouse that's on one of the buttons, by its pointer's id.
var pointers = Map<Int, Control>()

// A hold of Darn can be broken and taken up again between two frames, where no tick would see it.
var is_darn_broken = false

pub live wanted = Controls { push: push(), pace: pace(), is_darning: is_darning() }

pub fn is_held(control: Control) -> Bool {
  @keys.any((_, held) => held == control) or @pointers.any((_, held) => held == control)
}

fn push() -> F64 {
  (if is_held(:right) { 1.0 } else { 0.0 }) - (if is_held(:left) { 1.0 } else { 0.0 })
}

fn is_darning() -> Bool { is_held(:darn) and not is_held(:climb) }

// If several are held, Climb wins, Darn stops the line, and Hurry speeds up Let out.
fn pace() -> F64 {
  if is_held(:climb) { return climbing_pace }
  if is_held(:darn) { return 0.0 }
  if is_held(:hurry) { return fastest_pace }
  if is_held(:let_out) { steady_pace } else { 0.0 }
}

// Whether a hold of Darn has been broken since this was last asked.
pub fn take_darn_break() -> Bool { replace(edit @is_darn_broken, false) }

fn note_press(control: Control) {
  if control == :climb or not is_held(:darn) { @is_darn_broken = true }
}

pub fn hold_key(event: KeyEvent, control: Control) {
  note_press(control)
  @keys[event.code] = control
}

pub fn release_key(event: KeyEvent) { _ = @keys.swap_remove(event.code) }

pub fn press_button(event: PointerEvent, control: Control) {
  if event.button != 0 { return }
  note_press(control)
  @pointers[event.id] = control
}

pub fn release_button(event: PointerEvent) { _ = @pointers.swap_remove(event.id) }

pub fn release_all() {
  @keys = Map()
  @pointers = Map()
}
