// Keys and buttons on the page, before, in and after the pause and the result.
import test_tabs { BrowserTab, css, wait }
import ./rules/recording { demos }
import ./testing/moves { rash }
import ./testing/playing { open_game, open_menu, play_moves, time_shown }

with test_tabs

fn enter_twice(tab: BrowserTab) {
  tab.press("enter")
  wait(200ms)
  tab.press("enter")
}

fn tab_to(tab: BrowserTab, label: Str) {
  for _ in 0..6 {
    if not tab.is_focused(label) { tab.press("tab") }
  }

  expect tab.is_focused(label)
}

test "a second Enter on Join the yarn does nothing, though Restart was used before" {
  set_time_limit(2m)
  tab = open_game(mill: "Teasel Mill", width: 1280, height: 800)
  if each(true, false) {
    tab.click("Restart")
  } else {
    tab_to(tab, "Restart")
    tab.press("enter")
  }

  play_moves(tab, rash)
  enter_twice(tab)
  wait(2s)
  expect tab.texts(css("#time, #tufts")) == ["11.6 s", "1 of 5"]
  expect tab.texts(css(".advice")) == ["Joined. The clock waits for your next press."]
}

test "a second Enter on Carry on does nothing, but Tab and Enter still work a tool" {
  set_time_limit(2m)
  tab = open_game(width: 1280, height: 800)
  tab.click("Restart")
  play_moves(tab, "22225", then_wait: 0s)
  tab.press("p")
  expect time_shown(tab) == "1.2 s"
  enter_twice(tab)
  wait(200ms)
  expect tab.texts(css("#time, #tufts")) == ["1.6 s", "1 of 3"]
  tab.click("Pause")
  enter_twice(tab)
  wait(200ms)
  expect time_shown(tab) == "2.0 s" and not tab.is_visible("Paused")
  tab_to(tab, "Restart")
  tab.press("enter")
  expect time_shown(tab) == "0.0 s"
}

type Use = clicked | tapped | dragged_off | tabbed_to | entered

fn Use.work(self, tab: BrowserTab, tool: Str) {
  match self {
    :clicked => tab.click(tool)
    :tapped => tab.tap(tool)
    :dragged_off => {
      tab.hover(tool)
      tab.pointer_down()
      tab.point_at(css("#stage"), 400.0, 200.0)
      tab.pointer_up()
    }
    :tabbed_to => tab_to(tab, tool)
    :entered => {
      tab_to(tab, tool)
      tab.press("enter")
    }
  }

  if tab.is_visible("Paused") { tab.press("enter") }
}

// All that a tool can change: the clock, the sound, and whether a dialog is open.
fn state_of(tab: BrowserTab) -> (Text, Text?, Int) {
  (time_shown(tab), tab.attribute("Sound", "aria-pressed"), tab.count(css("dialog")))
}

fn expect_enter_to_do_nothing(tab: BrowserTab) {
  before = state_of(tab)
  tab.press("enter")
  expect state_of(tab) == before
}

test "whichever tool was used, and however, Enter works it only straight after going to it by Tab" {
  set_time_limit(3m)
  way = each(Use.all)
  tab = open_game(mill: "Teasel Mill")
  for tool in ["Sound", "Restart", "Pause"] {
    way.work(tab, tool)
    play_moves(tab, rash[..1], then_wait: 0s)
    if way is not :tabbed_to | :entered { expect_enter_to_do_nothing(tab) }
    tab.press("p")
    tab.press("enter")
    expect_enter_to_do_nothing(tab)

    // The wreck is shown for a moment before the result, and an eager player presses Enter then.
    tab.press("r")
    way.work(tab, tool)
    play_moves(tab, rash, then_wait: 0s)
    expect_enter_to_do_nothing(tab)
    wait(2s)
    tab.press("enter")
    expect_enter_to_do_nothing(tab)
    expect time_shown(tab) == "11.6 s"
    tab.press("r")
  }
}

test "Esc leaves the result open while a join is on offer" {
  set_time_limit(2m)
  tab = open_game(mill: "Teasel Mill", width: 1280, height: 800)
  play_moves(tab, rash)
  for _ in 0..3 {
    tab.press("escape")
    expect tab.is_visible("Join the yarn") and tab.texts(css("#joins-left")) == ["3 left"]
  }

  tab.click("Join the yarn")
  expect time_shown(tab) == "11.6 s"
}

test "Esc opens the menu after a landing" {
  set_time_limit(2m)
  tab = open_game()
  play_moves(tab, demos[0])
  expect tab.is_visible("Safe in the basket")
  tab.press("escape")
  expect tab.is_visible("Play Lark Mill")
}

// These are all that the page or a browser's dialog heeds, but for R and Tab, and a few that it
// doesn't.
const keys: List<Text> = [
  "escape", "enter", "space", "p", "m", "left", "right", "up", "down", "w", "a", "s", "d", "e",
  "backspace", "delete", "home", "end", "shift+escape", "shift+enter", "q",
]

fn clock(tab: BrowserTab) -> F64? { (try tab.texts(css("#time")).first()).cut(' ').0.to_float() }

// Three presses, since a browser closes a dialog at the second Esc whatever the page says to that.
fn expect_kept_through(tab: BrowserTab, key: Str) {
  before = clock(tab) else panic("there's no descent")
  for _ in 0..3 { tab.press(key) }
  expect before > 0.0 and clock(tab) is some(after) and after >= before
}

test "no key but R gives up a descent that can go on, in play, in a pause or after a snap" {
  set_time_limit(5m)
  tab = open_game(mill: "Teasel Mill")
  play_moves(tab, rash[..1], then_wait: 0s)
  for is_paused in [false, true] {
    for key in keys {
      if tab.is_visible("Paused") != is_paused { tab.press("p") }
      expect_kept_through(tab, key)
    }
  }

  tab.press("r")
  for left in [3, 2, 1] {
    play_moves(tab, rash, then_wait: 0s)
    for key in keys { expect_kept_through(tab, key) }
    wait(2s)

    // Android's Back button cancels a dialog without any key.
    tab.fire_event(css("dialog"), "cancel")
    for key in keys {
      if key is not "enter" | "shift+enter" | "space" { expect_kept_through(tab, key) }
    }

    expect tab.texts(css("#joins-left")) == ["{left} left"]
    expect_kept_through(tab, ["enter", "shift+enter", "space"][left - 1])
    expect not tab.is_visible("Snapped!")
  }

  // With no join left, the descent is over.
  play_moves(tab, rash)
  tab.press("escape")
  expect tab.is_visible("Play Teasel Mill")
}

test "All mills, Spin again and R give up a descent that could be joined" {
  set_time_limit(2m)
  tab = open_game(mill: "Teasel Mill")
  play_moves(tab, rash)
  tab.press("r")
  expect time_shown(tab) == "0.0 s"
  play_moves(tab, rash)
  tab.click("Spin again")
  expect time_shown(tab) == "0.0 s"
  play_moves(tab, rash)
  tab.click("All mills")
  expect tab.is_visible("Play Teasel Mill")
}

test "R, P and M do nothing with Ctrl, Alt or Meta, in play or in a pause" {
  set_time_limit(2m)
  tab = open_game()
  play_moves(tab, "22225", then_wait: 0s)
  for dialogs in [0, 1] {
    for modifier in ["ctrl", "alt", "meta"] {
      for key in ["r", "p", "m"] {
        tab.press("{modifier}+{key}")
        expect state_of(tab) == ("1.2 s", "true", dialogs)
      }
    }

    tab.press("p")
  }
}

test "R, P and M do nothing at the menu" {
  tab = open_menu()
  for key in ["r", "p", "m"] {
    tab.press(key)
    expect tab.is_visible("Play Lark Mill") and tab.count(css("dialog")) == 0
  }

  tab.click("Play Lark Mill")
  expect state_of(tab) == ("0.0 s", "true", 0)
}

test "after Start again the clock waits for a press, even through another pause" {
  set_time_limit(2m)
  tab = open_game()
  play_moves(tab, "22225", then_wait: 0s)
  for button in ["Start again", "Carry on"] {
    tab.press("p")
    tab.click(button)
    wait(2s)
    expect not tab.is_visible("Paused")
    expect tab.texts(css("#time, #length, #tufts")) == ["0.0 s", "1.2 m", "0 of 3"]
  }
}
