import test_tabs { BrowserTab, css, wait }
import ./testing/layout { expect_apart_within, screen_of, usual_windows }
import ./testing/moves { hurried }
import ./testing/playing { hold, open_game, open_menu, play_moves }

with test_tabs

fn pressed(tab: BrowserTab) -> List<Text> { tab.texts(css(".pads [aria-pressed=true] span")) }

fn open_on_phone(width: Int, height: Int) -> BrowserTab {
  tab = open_menu(width: width, height: height, has_touch_screen: true)
  tab.tap("Play Lark Mill")
  tab
}

test "two thumbs hold two buttons, and an interrupted touch lets go" {
  tab = open_on_phone(390, 800)
  tab.finger_down("Swing left", 20.0, 20.0)
  tab.finger_down("Let out", 20.0, 20.0, finger: 2)
  wait(500ms)
  expect pressed(tab) == ["Swing left", "Let out"]
  tab.cancel_touch()
  wait(1s)
  expect pressed(tab) == [] and tab.texts(css("#length")) == ["1.8 m"]
}

test "a mouse that's let go away from its button still lets go" {
  tab = open_game()
  tab.point_at("Hurry", 10.0, 10.0)
  tab.pointer_down()
  tab.point_at(css("#stage"), 400.0, 100.0)
  expect pressed(tab) == ["Hurry"]
  tab.pointer_up()
  expect pressed(tab) == []
}

test "a control stays held until both of its keys are let go" {
  tab = open_game()
  tab.key_down("left")
  tab.key_down("a")
  tab.key_up("left")
  expect pressed(tab) == ["Swing left"]
  tab.key_up("a")
  expect pressed(tab) == []
}

test "Pause can be tapped on a phone that's on its side, under the browser's own bars" {
  tab = open_on_phone(740, 280)
  tab.tap("Pause")
  expect tab.is_visible("Paused")
}

test "on a phone, either way up, the panels and buttons are on the screen and apart" {
  set_time_limit(2m)
  var windows: List<(Int, Int)> = [(360, 640), (320, 568), (320, 450)]
  for width in [568, 667, 740, 932] {
    for height in 260..=360 by 20 { windows.push((width, height)) }
  }

  tab = open_on_phone(360, 640)
  for (width, height) in windows {
    tab.resize(width, height)
    boxes = tab.bounding_boxes(css(".gauges, .progress, .tools button, .pads button"))
    expect_apart_within(boxes, screen_of(width, height))
  }
}

test "Climb wins over Hurry and Let out, and Hurry wins over Let out" {
  tab = open_game()
  for key in ["up", "space", "down"] { tab.key_down(key) }
  wait(1s)
  expect tab.texts(css("#length")) == ["1.2 m"]
  tab.key_up("up")
  wait(1s)

  // A steady pace would have made a meter.
  expect tab.texts(css("#length")) == ["2.5 m"]
}

fn unspun(tab: BrowserTab) -> Text { tab.texts(css("#fleece b")).join("") }

// The weakest stretches have 4 units each, so each of the first darns takes 6.
fn open_hurried(has_touch_screen: Bool = false) -> BrowserTab {
  tab = open_game(mill: "Thrift Mill", has_touch_screen: has_touch_screen)
  play_moves(tab, hurried, then_wait: 0s)
  expect unspun(tab) == "218"
  tab
}

test "E darns while it's held, but short presses don't" {
  set_time_limit(2m)
  tab = open_hurried()
  for _ in 0..5 {
    hold(tab, "e", 160ms)
    wait(40ms)
  }

  expect unspun(tab) == "218"
  hold(tab, "e", 1100ms)
  expect unspun(tab) == "188"
  tab.key_down("e")
  wait(10s)
  expect unspun(tab) == "50" and tab.texts(css("#pull small")) == ["Weakest holds 180 g"]
  expect tab.has_text(css(".advice"), "Nothing needs darning")
  tab.key_up("e")
  expect tab.has_text(css(".advice"), "Hurry in short bursts")
}

test "a hold of Darn is broken by even the shortest release, Climb or pause, but not by a repeat" {
  set_time_limit(2m)
  tab = open_hurried()
  hold(tab, "e", 160ms)
  tab.key_down("e")
  wait(160ms)
  tab.press("up")
  wait(160ms)
  for _ in 0..2 { tab.press("p") }
  tab.key_up("e")
  tab.key_down("e")
  wait(160ms)
  expect unspun(tab) == "218"
  tab.key_repeat("e")
  tab.press("left")
  wait(40ms)
  expect unspun(tab) == "212"
}

test "Climb wins over Darn, and Darn wins over Hurry and Let out" {
  set_time_limit(2m)
  tab = open_hurried()
  length = tab.texts(css("#length"))
  for key in ["e", "space", "down"] { tab.key_down(key) }
  wait(1100ms)
  expect tab.texts(css("#length")) == length and unspun(tab) == "188"
  tab.key_down("up")
  wait(1s)
  expect tab.texts(css("#length")) != length and not tab.has_text(css(".advice"), "Darning")
  expect tab.texts(css("#pull small")) == ["Weakest holds 72 g"]
}

test "on any screen, six buttons are a finger wide, and Darn works together with Swing" {
  set_time_limit(2m)
  tab = open_hurried(has_touch_screen: true)
  for i, (width, height) in usual_windows {
    tab.resize(width, height)
    boxes = tab.bounding_boxes(css(".pads button"))
    expect boxes.size == 6 and not tab.overflows_horizontally(css(".pads button"))
    expect boxes.all(it => it.width >= 44.0 and it.height >= 44.0)
    expect_apart_within(boxes, screen_of(width, height))
    for label in ["Swing left", "Swing right", "Climb", "Let out", "Hurry", "Darn"] {
      tab.finger_down(label, 22.0, 22.0)
      expect pressed(tab) == [label]
      tab.finger_up()
    }

    tab.finger_down("Swing left", 22.0, 22.0)
    tab.finger_down("Darn", 22.0, 22.0, finger: 2)
    wait(240ms)
    expect pressed(tab) == ["Swing left", "Darn"] and unspun(tab) == "{212 - 6 * i}"
    tab.cancel_touch()
  }
}

test "swinging both ways at once is the same as swinging neither" {
  set_time_limit(2m)
  tab = open_game()
  if each(true, false) {
    for key in ["left", "right"] { tab.key_down(key) }
  }

  play_moves(tab, "2".repeat(20), then_wait: 0s)
  expect tab.texts(css("#time, #length, #tufts")) == ["4.8 s", "6.0 m", "1 of 3"]
  expect tab.texts(css("#spin b, #fleece b")) == ["71", "570"]
}
