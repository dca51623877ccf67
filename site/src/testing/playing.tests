// Opening the page, and playing on its keyboard. To play without a page, see run.tests.
import test_tabs { BrowserTab, css, open_blank_tab, wait }
import ../rules/recording { controls_for }
import ../rules/spinner { steady_pace }

// Every frame has to be drawn, so these tests use few of them, in a small window.
pub fn open_menu(
  width: Int = 800,
  height: Int = 500,
  has_touch_screen: Bool = false,
) -> BrowserTab {
  tab = open_blank_tab()
  if has_touch_screen { tab.add_touch_screen() }
  tab.resize(width, height)
  tab.set_frame_rate(25)
  tab.visit("/")
  tab
}

pub fn open_game(
  mill: Str = "Lark Mill",
  width: Int = 800,
  height: Int = 500,
  has_touch_screen: Bool = false,
) -> BrowserTab {
  tab = open_menu(width: width, height: height, has_touch_screen: has_touch_screen)
  tab.click(mill)
  tab.click("Play {mill}")
  wait(200ms)
  tab
}

pub fn hold(tab: BrowserTab, key: Str, time: Duration) {
  tab.key_down(key)
  wait(time)
  tab.key_up(key)
}

pub fn time_shown(tab: BrowserTab) -> Text { tab.texts(css("#time")).join("") }

// Plays a recording on the keyboard, and waits for the result.
pub fn play_moves(tab: BrowserTab, moves: Str, then_wait: Duration = 2s) {
  var held = List<Text>()
  for move in moves.bytes {
    keys = keys_for(move)
    for key in held {
      if not keys.has(key) { tab.key_up(key) }
    }

    for key in keys {
      if not held.has(key) { tab.key_down(key) }
    }

    held = keys
    wait(240ms)
  }

  for key in held { tab.key_up(key) }
  wait(then_wait)
}

fn keys_for(move: u8) -> List<Text> {
  wanted = controls_for(move)
  var keys = List<Text>()
  if wanted.push != 0.0 {
    keys.push(if wanted.push < 0.0 { "left" } else { "right" })
  }

  if wanted.pace < 0.0 { keys.push("up") }
  if wanted.pace > 0.0 {
    keys.push(if wanted.pace > steady_pace { "space" } else { "down" })
  }

  keys
}
