test "on a Colemak keyboard, the key that lets out yarn doesn't restart the game" {
  expect control_for("KeyS") == :let_out
  expect command_for(KeyEvent { key: "r", code: "KeyS" }) is none
}
