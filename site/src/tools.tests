import test_tabs { BrowserTab, css, wait }
import ./testing/playing { hold, open_game, time_shown }

with test_tabs

fn tap_with_second_finger(tab: BrowserTab, tool: Str) {
  tab.finger_down(tool, 15.0, 20.0, finger: 2)
  tab.finger_up(finger: 2)
}

test "Pause can be tapped while a thumb holds Let out, and stays open when both have lifted" {
  set_time_limit(2m)
  (width, height) = each((390, 844), (844, 390))
  is_thumb_down = each(true, false)
  tab = open_game(width: width, height: height, has_touch_screen: true)
  tab.finger_down("Let out", 20.0, 20.0)
  wait(800ms)
  if not is_thumb_down { tab.finger_up() }
  tap_with_second_finger(tab, "Pause")
  expect tab.is_visible("Paused")
  if is_thumb_down { tab.finger_up() }
  wait(1s)
  expect tab.is_visible("Paused") and time_shown(tab) == "0.8 s"
}

test "Sound and Restart can be tapped while a thumb holds Let out, but not by sliding off them" {
  set_time_limit(2m)
  (width, height) = each((390, 844), (844, 390))
  tab = open_game(width: width, height: height, has_touch_screen: true)
  tab.finger_down("Let out", 20.0, 20.0)
  wait(800ms)
  tap_with_second_finger(tab, "Sound")
  wait(1s)
  expect tab.attribute("Sound", "aria-pressed") == "false"
  expect tab.texts(css("#time, #length")) == ["1.8 s", "3.0 m"]
  tab.finger_down("Restart", 20.0, 20.0, finger: 2)
  tab.finger_move(css("#stage"), F64(width) / 2.0, 200.0, finger: 2)
  tab.finger_up(finger: 2)
  wait(200ms)
  expect tab.texts(css("#time, #length, #tufts")) == ["2.0 s", "3.2 m", "1 of 3"]
  tap_with_second_finger(tab, "Restart")
  wait(1s)
  expect tab.texts(css("#time, #length, #tufts")) == ["0.0 s", "1.2 m", "0 of 3"]
}

// When another finger is down, as against the one that's on the tool.
type Company = alone | throughout | lifts_first | lands_later | comes_and_goes
type Stroke = still | wobbles | slips_off | slides_off_and_back | is_interrupted

fn touch(tab: BrowserTab, tool: Str, stroke: Stroke, company: Company) {
  if company is :throughout | :lifts_first { tab.finger_down("Darn", 20.0, 20.0) }
  tab.finger_down(tool, 15.0, 38.0, finger: 2)
  if company is :lands_later | :comes_and_goes { tab.finger_down("Darn", 20.0, 20.0) }
  if company is :lifts_first | :comes_and_goes { tab.finger_up() }
  match stroke {
    :still => {}
    :wobbles => tab.finger_move(tool, 25.0, 8.0, finger: 2)

    // This is so short a way that the browser would still call it a tap.
    :slips_off => tab.finger_move(tool, 15.0, 48.0, finger: 2)
    :slides_off_and_back => for y in [90.0, 38.0] { tab.finger_move(tool, 15.0, y, finger: 2) }
    :is_interrupted => return tab.cancel_touch()
  }

  tab.finger_up(finger: 2)
  if company is :throughout | :lands_later { tab.finger_up() }
}

// In this window the pause opens with "All mills" where Pause was.
test "a tool acts once for a finger that stays on it, and for no other, whatever else is down" {
  set_time_limit(3m)
  tool = each("Sound", "Restart", "Pause")
  tab = open_game(width: 568, height: 260, has_touch_screen: true)
  tab.set_frame_rate(5)
  for company in Company.all {
    for stroke in Stroke.all {
      hold(tab, "e", 600ms)
      sound = tab.attribute("Sound", "aria-pressed")
      touch(tab, tool, stroke, company)
      is_tap = stroke is :still | :wobbles
      expect (tab.attribute("Sound", "aria-pressed") != sound) == (is_tap and tool == "Sound")
      expect (time_shown(tab) == "0.0 s") == (is_tap and tool == "Restart")
      expect tab.is_visible("Paused") == (is_tap and tool == "Pause")
      tab.press("r")
    }
  }
}

test "a double tap on Pause doesn't press whatever the pause puts under the finger" {
  tab = open_game(width: 568, height: 260, has_touch_screen: true)
  hold(tab, "e", 400ms)
  pause = tab.bounding_box("Pause")
  tab.tap("Pause")
  wait(120ms)
  mills = tab.bounding_box("All mills")
  expect mills.overlaps(pause)
  tab.finger_down("All mills", pause.x + 22.0 - mills.x, pause.y + 22.0 - mills.y)
  tab.finger_up()
  expect tab.is_visible("Paused") and time_shown(tab) == "0.4 s"
  wait(1s)
  tab.tap("All mills")
  expect tab.is_visible("Play Lark Mill")
}

test "a mouse or a key works a tool once, but not a mouse that's dragged off it" {
  tab = open_game()
  hold(tab, "e", 400ms)
  tab.hover("Restart")
  tab.pointer_down()
  tab.point_at(css("#stage"), 400.0, 200.0)
  tab.pointer_up()
  expect time_shown(tab) == "0.4 s"
  tab.click("Sound")
  expect tab.attribute("Sound", "aria-pressed") == "false"
  tab.press_in("Sound", "enter")
  expect tab.attribute("Sound", "aria-pressed") == "true"
}
