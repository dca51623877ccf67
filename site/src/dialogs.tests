import test_tabs { BrowserTab, css, wait }
import ./playing { open_game, play_moves, time_shown }
import ./rules/joining { rash }

with test_tabs

fn enter_twice(tab: BrowserTab) {
  tab.press("enter")
  wait(200ms)
  tab.press("enter")
}

fn tab_to(tab: BrowserTab, label: Str) {
  for _ in 0..6 {
    if not tab.is_focused(label) { tab.press("tab") }
  }

  expect tab.is_focused(label)
}

test "a second Enter on Join the yarn does nothing, though Restart was used before" {
  set_time_limit(2m)
  tab = open_game(mill: "Teasel Mill", width: 1280, height: 800)
  if each(true, false) {
    tab.click("Restart")
  } else {
    tab_to(tab, "Restart")
    tab.press("enter")
  }

  play_moves(tab, rash)
  enter_twice(tab)
  wait(2s)
  expect tab.texts(css("#time, #tufts")) == ["11.6 s", "1 of 5"]
  expect tab.texts(css(".advice")) == ["Joined. The clock waits for your next press."]
}

test "nor does a second Enter on Carry on, but Tab and Enter still work a tool" {
  set_time_limit(2m)
  tab = open_game(width: 1280, height: 800)
  tab.click("Restart")
  play_moves(tab, "22225", then_wait: 0s)
  tab.press("p")
  expect time_shown(tab) == "1.2 s"
  enter_twice(tab)
  wait(200ms)
  expect tab.texts(css("#time, #tufts")) == ["1.6 s", "1 of 3"]
  tab.click("Pause")
  enter_twice(tab)
  wait(200ms)
  expect time_shown(tab) == "2.0 s" and not tab.is_visible("Paused")
  tab_to(tab, "Restart")
  tab.press("enter")
  expect time_shown(tab) == "0.0 s"
}
