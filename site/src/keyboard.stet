// All that the keys do.
//
// Escape pauses a descent, and carries on from a pause. It leaves the result for the menu, unless a
// join is on offer. At the menu, and in the moment before the result, it does nothing.
import ./controls { Control }
import ./game
import ./sound

// What heard a key. One that's pressed in a dialog never reaches the page behind it.
pub type Listener = page | pause | result

// Keys go by their place on the keyboard, so WASD and E work in any layout.
table control_for(code: Str) -> Control? {
  "ArrowLeft" or "KeyA"  => :left
  "ArrowRight" or "KeyD" => :right
  "ArrowUp" or "KeyW"    => :climb
  "ArrowDown" or "KeyS"  => :let_out
  "Space"                => :hurry
  "KeyE"                 => :darn
  else                   => none
}

type Command = restart | pause | sound

// Commands go by a key's letter, or by its place if the letter is from another alphabet.
fn command_for(event: KeyEvent) -> Command? {
  // Steering comes first, since a layout may have R where WASD has S.
  if event.repeat or control_for(event.code) is not none { return none }
  name = if event.key.bytes.all(it => it < 128) { event.key } else { event.code }
  match name {
    "r" | "R" | "KeyR" => :restart
    "p" | "P" | "KeyP" | "Escape" => :pause
    "m" | "M" | "KeyM" => :sound
    else => none
  }
}

pub fn press(event: KeyEvent, listener: Listener) {
  if must_not_close(listener, event.key, event.repeat, game.trip.can_join()) {
    event.prevent_default()
  }

  if game.phase == :menu or event.ctrl or event.meta or event.alt { return }
  if listener == :page { steer(event) }
  command = command_for(event) else return
  match (command, listener) {
    (:sound, _) => sound.toggle()
    (:restart, _) => game.start()
    (:pause, :page) => {
      // Otherwise the same Escape would close the dialog that it opens.
      event.prevent_default()
      game.pause()
    }
    (:pause, :pause) => game.resume()
    (:pause, :result) => {}  // The browser goes on to call `dismiss_result` for Escape.
  }
}

// A browser closes a dialog at Escape, and presses its focused button at Space.
table must_not_close(listener: Listener, key: Str, is_repeat: Bool, can_join: Bool) -> Bool {
  // The key may still be held from the descent.
  :pause or :result | "Escape" or " " | true | _    => true

  // At a second Escape the browser would shut the result, which would then blink open again.
  :result           | "Escape"        | _    | true => true
  _                 | _               | _    | _    => false
}

// The browser asks for this at Escape, and at a phone's Back button, which sends no key.
pub fn dismiss_result() {
  if not game.trip.can_join() { game.show_menu() }
}

fn steer(event: KeyEvent) {
  control = control_for(event.code) else return
  event.prevent_default()

  // A join waits for a fresh press, and not for a key that's still held from before the snap.
  if not (game.has_just_joined and event.repeat) { controls.hold_key(event, control) }
}
