import test_tabs { BrowserTab, css, wait }
import ./playing { open_game, time_shown }

with test_tabs

fn tap_with_second_finger(tab: BrowserTab, tool: Str) {
  tab.finger_down(tool, 15.0, 20.0, finger: 2)
  tab.finger_up(finger: 2)
}

test "Pause can be tapped while a thumb holds Let out, and stays open when both have lifted" {
  set_time_limit(2m)
  (width, height) = each((390, 844), (844, 390))
  is_thumb_down = each(true, false)
  tab = open_game(width: width, height: height, has_touch_screen: true)
  tab.finger_down("Let out", 20.0, 20.0)
  wait(800ms)
  if not is_thumb_down { tab.finger_up() }
  tap_with_second_finger(tab, "Pause")
  expect tab.is_visible("Paused")
  if is_thumb_down { tab.finger_up() }
  wait(1s)
  expect tab.is_visible("Paused") and time_shown(tab) == "0.8 s"
}

test "so can Sound and Restart, but a finger that slides off does nothing" {
  set_time_limit(2m)
  (width, height) = each((390, 844), (844, 390))
  tab = open_game(width: width, height: height, has_touch_screen: true)
  tab.finger_down("Let out", 20.0, 20.0)
  wait(800ms)
  tap_with_second_finger(tab, "Sound")
  wait(1s)
  expect tab.attribute("Sound", "aria-pressed") == "false"
  expect tab.texts(css("#time, #length")) == ["1.8 s", "3.0 m"]
  tab.finger_down("Restart", 20.0, 20.0, finger: 2)
  tab.finger_move(css("#stage"), F64(width) / 2.0, 200.0, finger: 2)
  tab.finger_up(finger: 2)
  wait(200ms)
  expect tab.texts(css("#time, #length, #tufts")) == ["2.0 s", "3.2 m", "1 of 3"]
  tap_with_second_finger(tab, "Restart")
  wait(1s)
  expect tab.texts(css("#time, #length, #tufts")) == ["0.0 s", "1.2 m", "0 of 3"]
}
