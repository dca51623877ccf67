// What the keys do, and which controls are being held down.
import ./rules/descent { Controls }
import ./rules/spinner { climbing_pace, fastest_pace, steady_pace }

pub type Control = left | right | climb | let_out | hurry | darn

// Keys go by their place on the keyboard, so WASD and E work in any layout.
table control_for(code: Str) -> Control? {
  "ArrowLeft" or "KeyA"  => :left
  "ArrowRight" or "KeyD" => :right
  "ArrowUp" or "KeyW"    => :climb
  "ArrowDown" or "KeyS"  => :let_out
  "Space"                => :hurry
  "KeyE"                 => :darn
  else                   => none
}

pub type Command = restart | pause | sound

// Commands go by a key's letter, or by its place if the letter is from another alphabet.
pub fn command_for(event: KeyEvent) -> Command? {
  if event.repeat or event.ctrl or event.meta or event.alt { return none }

  // Steering comes first, since a layout may have R where WASD has S.
  if control_for(event.code) is not none { return none }
  name = if event.key.bytes.all(it => it < 128) { event.key } else { event.code }
  match name {
    "r" | "R" | "KeyR" => :restart
    "p" | "P" | "KeyP" | "Escape" => :pause
    "m" | "M" | "KeyM" => :sound
    else => none
  }
}

var keys = Map<Text, Control>()

// Each finger or mouse that's on one of the buttons, by its pointer's id.
var pointers = Map<Int, Control>()

// A hold of Darn can be broken and taken up again between two frames, where no tick would see it.
var is_darn_broken = false

pub live wanted = Controls { push: push(), pace: pace(), is_darning: is_darning() }

pub fn is_held(control: Control) -> Bool {
  @keys.any((_, held) => held == control) or @pointers.any((_, held) => held == control)
}

fn push() -> F64 {
  (if is_held(:right) { 1.0 } else { 0.0 }) - (if is_held(:left) { 1.0 } else { 0.0 })
}

fn is_darning() -> Bool { is_held(:darn) and not is_held(:climb) }

// If several are held, Climb wins, Darn stops the line, and Hurry speeds up Let out.
fn pace() -> F64 {
  if is_held(:climb) { return climbing_pace }
  if is_held(:darn) { return 0.0 }
  if is_held(:hurry) { return fastest_pace }
  if is_held(:let_out) { steady_pace } else { 0.0 }
}

// Whether a hold of Darn has been broken since this was last asked.
pub fn take_darn_break() -> Bool { replace(edit @is_darn_broken, false) }

fn note_press(control: Control) {
  if control == :climb or not is_held(:darn) { @is_darn_broken = true }
}

// With `must_be_fresh`, a key that's only repeating doesn't count.
pub fn press_key(event: KeyEvent, must_be_fresh: Bool) {
  control = control_for(event.code) else return
  event.prevent_default()
  if must_be_fresh and event.repeat { return }
  note_press(control)
  @keys[event.code] = control
}

pub fn release_key(event: KeyEvent) { _ = @keys.swap_remove(event.code) }

pub fn press_button(event: PointerEvent, control: Control) {
  if event.button != 0 { return }
  note_press(control)
  @pointers[event.id] = control
}

pub fn release_button(event: PointerEvent) { _ = @pointers.swap_remove(event.id) }

pub fn release_all() {
  @keys = Map()
  @pointers = Map()
}
