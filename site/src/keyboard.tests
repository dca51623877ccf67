test "on a Colemak keyboard, the key that lets out yarn doesn't restart the game" {
  expect control_for("KeyS") == :let_out
  expect command_for(KeyEvent { key: "r", code: "KeyS" }) is none
}

// What each layout types with the three rows of letter keys.
table Layout | letters: Str {
  qwerty     | "qwertyuiop[]asdfghjkl;'zxcvbnm,./"
  azerty     | "azertyuiop^$qsdfghjklmùwxcvbn,;:!"
  dvorak     | "',.pyfgcrl/=aoeuidhtns-;qjkxbmwvz"
  colemak    | "qwfpgjluy;[]arstdhneio'zxcvbkm,./"
  russian    | "йцукенгшщзхъфывапролджэячсмитьбю."
}

const places = "KeyQ KeyW KeyE KeyR KeyT KeyY KeyU KeyI KeyO KeyP BracketLeft BracketRight "
  + "KeyA KeyS KeyD KeyF KeyG KeyH KeyJ KeyK KeyL Semicolon Quote "
  + "KeyZ KeyX KeyC KeyV KeyB KeyN KeyM Comma Period Slash"

test "whatever letter a steering key types, it gives no command" {
  for code in places.split(' ') {
    if control_for(code) is none { continue }
    for letter in "abcdefghijklmnopqrstuvwxyzABCDEFGHIJKLMNOPQRSTUVWXYZы".chars {
      expect command_for(KeyEvent { key: "{letter}", code }) is none
    }
  }
}

// The letters that restart, pause and turn off the sound.
fn Layout.commands(self) -> List<Text> {
  codes = places.split(' ').list()
  var presses = List<KeyEvent>()
  for letter in @letters.chars {
    presses.push(KeyEvent { key: "{letter}", code: codes[presses.size] })
  }

  Command.all.map(
    command => presses.filter(it => command_for(it) == command).map(it => it.key).join("")
  )
}

test "each command has one key in any layout, unless its letter steers" {
  expect each(Layout.qwerty, Layout.azerty, Layout.dvorak).commands() == ["r", "p", "m"]
  expect Layout.russian.commands() == ["к", "з", "ь"]
  expect Layout.colemak.commands() == ["", "p", "m"]
}

test "Darn goes by its place, whatever that key types" {
  expect control_for("KeyE") == :darn and control_for("KeyK") is none
}
