import test_tabs { BoundingBox, BrowserTab, css, role, wait }
import ./rules/recording { demos }
import ./testing/canvas { color_at, overlays }
import ./testing/layout { expect_apart_within, margin_in, screen_of, varied_windows }
import ./testing/moves { rash, reckless }
import ./testing/playing { hold, open_game, open_menu, play_moves, time_shown }

with test_tabs

fn gauge(tab: BrowserTab, id: Str) -> List<Text> { tab.texts(css("#{id} b, #{id} small")) }

test "letting out moves fleece into the yarn, and a tuft adds to the supply" {
  tab = open_game()
  expect gauge(tab, "fleece") == ["650", "132 of 782 spun"]
  expect gauge(tab, "pull") == ["50 g", "Weakest holds 198 g"]
  expect tab.texts(css("#length, #tufts")) == ["1.2 m", "0 of 3"]

  // With its braking, this ends partway through the twentieth stretch.
  hold(tab, "down", 1900ms)
  wait(2s)
  expect tab.texts(css("#length, #tufts")) == ["3.2 m", "1 of 3"]
  expect gauge(tab, "pull") == ["50 g", "Weakest holds 180 g"]
  expect gauge(tab, "fleece") == ["850", "332 of 1182 spun"]
}

test "the clock waits for the first press, and stops while the game is paused" {
  tab = open_game()
  wait(2s)
  expect time_shown(tab) == "0.0 s"
  hold(tab, "left", 1060ms)
  tab.press("escape")
  wait(2s)
  expect tab.is_visible("Paused") and time_shown(tab) == "1.0 s"
  tab.press("escape")
  wait(1s)
  expect not tab.is_visible("Paused") and time_shown(tab) == "2.0 s"
}

test "a key that's held pauses the game just once, and carries on just once" {
  set_time_limit(2m)
  key = each("escape", "p", "enter")
  tab = open_game()
  if key == "enter" { tab.focus("Pause") }
  hold(tab, "down", 200ms)
  for is_paused in [true, false] {
    tab.key_down(key)
    for _ in 0..3 {
      wait(500ms)
      tab.key_repeat(key)
      expect tab.is_visible("Paused") == is_paused
    }

    tab.key_up(key)
  }
}

test "leaving the window pauses the game, and lets go of the keys" {
  tab = open_game()
  tab.key_down("down")
  wait(500ms)
  tab.hide()
  tab.show()
  tab.click("Carry on")
  wait(2s)
  expect tab.texts(css("#length")) == ["1.8 m"]
}

test "R starts again from the hook, even from the pause dialog" {
  tab = open_game()
  hold(tab, "down", 1500ms)
  if each(false, true) { tab.click("Pause") }
  tab.press("r")
  wait(500ms)
  expect not tab.is_visible("Paused")
  expect tab.texts(css("#time, #length, #tufts")) == ["0.0 s", "1.2 m", "0 of 3"]
}

test "landing in the basket leads on to the next mill" {
  set_time_limit(2m)
  tab = open_game()
  play_moves(tab, demos[0])
  expect tab.is_visible("Safe in the basket")
  tab.click("Next mill")
  expect tab.texts(css("#time, #tufts")) == ["0.0 s", "0 of 5"]
}

test "swinging on hurried yarn snaps it, and no key that's still held dismisses the result" {
  set_time_limit(2m)
  tab = open_game()
  play_moves(tab, reckless, then_wait: 0s)
  keys = ["space", "escape", "enter", "p", "m", "down", "s"]
  for key in keys { tab.key_down(key) }
  wait(2s)
  expect tab.is_visible("Snapped!") and not tab.is_visible("Next mill")
  for key in keys {
    tab.key_repeat(key)
    tab.key_up(key)
    expect tab.is_visible("Snapped!")
  }

  tab.click("Spin again")
  wait(500ms)
  expect tab.texts(css("#time, #length")) == ["0.0 s", "1.2 m"]
}

test "the demo behind the menu is no part of the game" {
  tab = open_menu()
  tab.click("Gale Mill")
  wait(3s)
  tab.click("Play Gale Mill")
  expect tab.texts(css("#time, #length, #tufts")) == ["0.0 s", "1.2 m", "0 of 7"]
  tab.click("Pause")
  tab.click("All mills")
  expect tab.is_visible("Play Gale Mill")
}

test "the sound can be turned off, and stays off after a reload" {
  tab = open_game()
  expect tab.attribute("Sound", "aria-pressed") == "true"
  tab.press("m")
  tab.reload()
  tab.click("Play Lark Mill")
  expect tab.attribute("Sound", "aria-pressed") == "false"
  tab.click("Sound")
  expect tab.attribute("Sound", "aria-pressed") == "true"
}

test "M turns the sound off while the game is paused" {
  tab = open_game()
  for key in ["p", "m", "p"] { tab.press(key) }
  expect tab.attribute("Sound", "aria-pressed") == "false"
}

test "random clicks and keys never break the page" {
  set_time_limit(2m)
  tab = open_game()
  tab.run_random_steps(40)
}

test "with reduced motion the demo stays still, but the game still plays" {
  tab = open_menu()
  tab.set_reduced_motion(true)
  wait(200ms)
  column = List.filled_by(12, i => 100.0 + 20.0 * F64(i))
  before = column.map(y => color_at(tab, "#stage", 200.0, y))
  wait(2s)
  expect column.map(y => color_at(tab, "#stage", 200.0, y)) == before
  tab.click("Play Lark Mill")
  hold(tab, "down", 1060ms)
  expect time_shown(tab) == "1.0 s"
}

test "low spin is called out, and so is lying on the floor without any" {
  set_time_limit(2m)
  tab = open_game()
  expect gauge(tab, "spin") == ["70", "Twist is good"]
  hold(tab, "down", 9s)
  expect gauge(tab, "spin") == ["0", "Twist is too low"]
  expect tab.has_text(css(".advice"), "The spin has run down")
}

test "the bars are as long as their figures say" {
  tab = open_game()
  whole = tab.bounding_box(css("#pull .bar")).width
  widths = tab.bounding_boxes(css(".bar .fill, .bar .beyond"))
    .map(it => (it.width / whole * 100.0).round())

  // That's 50 g of 220, the part past 198 g, a spin of 70, and 650 units of 782.
  expect widths == [22.0, 10.0, 70.0, 83.0]
}

test "resting the pointer on a tool shows its key" {
  tab = open_game()
  tab.hover("Restart")
  wait(500ms)
  expect tab.has_text(role(:tooltip), "Restart") and tab.texts(css("[role=tooltip] kbd")) == ["R"]
}

test "on the narrowest phone, the pull's caption stays in its own gauge" {
  tab = open_game(width: 320, height: 568)
  hold(tab, "down", 1s)
  expect not tab.overflows_horizontally(css("#pull, #pull small"))
}

// After this much of the demo, the fleece's caption has a figure of four digits on either side.
test "in any narrow window, each caption stays in its own gauge, apart from the next" {
  set_time_limit(2m)
  tab = open_game(width: 320, height: 568)
  play_moves(tab, demos[0][..44], then_wait: 0s)
  tab.press("p")
  expect gauge(tab, "fleece")[1].size == "1000 of 1000 spun".size
  for width in 320..=480 by 8 {
    tab.resize(width, 568)
    expect not tab.overflows_horizontally(css(".gauges, .gauge, .gauge small, .progress dd"))
    captions = tab.bounding_boxes(css(".gauge small"))
    for i in 1..captions.size {
      expect captions[i].x - captions[i - 1].x - captions[i - 1].width >= 10.0
      expect captions[i].y == captions[0].y
    }
  }
}

test "after a join everything waits for a fresh press, even through a pause" {
  set_time_limit(2m)
  tab = open_game()
  play_moves(tab, reckless, then_wait: 0s)
  tab.key_down("right")
  wait(2s)
  expect tab.is_focused("Join the yarn") and time_shown(tab) == "4.6 s"
  tab.press(each("enter", "space"))
  expect not tab.is_visible("Snapped!")
  tab.key_repeat("right")
  wait(1s)
  tab.key_up("right")
  for _ in 0..2 { tab.press("p") }
  wait(1s)
  expect tab.texts(css("#time, #length, #tufts")) == ["14.6 s", "3.8 m", "1 of 3"]
  expect gauge(tab, "spin") == ["70", "Twist is good"]
  expect gauge(tab, "pull") == ["50 g", "Weakest holds 72 g"]
  expect tab.has_text(css("#fleece small"), "of 1182 spun")

  // Darn is a press too. It mends the three stretches that are left below the knot.
  hold(tab, "e", 640ms)
  wait(3400ms)
  expect time_shown(tab) == "18.6 s" and gauge(tab, "pull") == ["50 g", "Weakest holds 90 g"]
}

test "a descent has three joins, and the next has three more" {
  set_time_limit(2m)
  tab = open_game(mill: "Teasel Mill")
  for left in [3, 2, 1] {
    play_moves(tab, rash)
    expect tab.texts(css("dialog .primary small")) == ["{left} left"]
    tab.click("Join the yarn")
    if left == 3 {
      expect tab.texts(css("#time, #length")) == ["11.6 s", "1.2 m"]
      expect gauge(tab, "fleece") == ["950", "132 of 1082 spun"]
    }
  }

  // The wreck is still shown for a moment before the result.
  play_moves(tab, rash, then_wait: 1s)
  expect not tab.is_visible("Snapped!")
  wait(1s)
  expect tab.texts(css("dialog footer button")) == ["Save picture", "All mills", "Spin again"]
  tab.click("Spin again")
  play_moves(tab, rash)
  expect tab.texts(css("dialog .primary small")) == ["3 left"]
}

test "the menu teaches both repairs, without scrolling on a laptop" {
  tab = open_menu(width: 1280, height: 800)
  expect tab.has_text(css(".menu"), "Hold Darn") and tab.has_text(css(".menu"), "Join snapped yarn")
  expect tab.bounding_boxes(css(".menu li")).all(it => it.y + it.height <= 800.0)
}

fn alarms(tab: BrowserTab) -> List<Text> {
  tab.texts(css(".gauge.alarm h2")).map(it => it.lower_ascii())
}

test "a spin that's kinking the yarn has the alarm's color, and no other gauge does" {
  tab = open_game(mill: "Teasel Mill")
  play_moves(tab, "2".repeat(10), then_wait: 0s)
  expect gauge(tab, "spin") == ["80", "Twist is kinking"] and alarms(tab) == ["spin"]
}

test "the fleece has the alarm's color only once it's under 100" {
  set_time_limit(2m)
  tab = open_game(mill: "Thrift Mill")
  play_moves(tab, "2".repeat(15), then_wait: 0s)
  expect gauge(tab, "fleece")[0] == "100" and alarms(tab) == []
  play_moves(tab, "2", then_wait: 0s)
  expect gauge(tab, "fleece")[0] == "80" and alarms(tab) == ["fleece"]
}

test "in a window of any shape, only a sign and the advice lie over the mill, even in a pause" {
  set_time_limit(3m)
  has_touch_screen = each(false, true)
  tab = open_game(has_touch_screen: has_touch_screen)
  tab.set_frame_rate(5)
  others: List<(Int, Int)> = [(768, 1024), (568, 320), (440, 280), (640, 360)]
  for (width, height) in varied_windows + others {
    tab.resize(width, height)
    stage = tab.bounding_box(css("#stage"))
    margin = margin_in(tab)
    mill = BoundingBox {
      x: margin,
      y: 0.0,
      width: stage.width - 2.0 * margin,
      height: stage.height,
    }

    expect not overlays(tab, selector: ".panel, .pads button").any(it => it.overlaps(mill))
    for tool in ["Sound", "Restart", "Pause"] {
      // Nothing hovers on a touch screen.
      if has_touch_screen { break }
      tab.hover(tool)
      wait(400ms)
      expect not overlays(tab, selector: "[role=tooltip]").any(it => it.overlaps(mill))
    }

    tab.press("p")
    wait(400ms)
    expect not overlays(tab, selector: "dialog, dialog *").any(it => it.overlaps(mill))
    expect not tab.overflows_horizontally(css("dialog"))
    expect_apart_within(tab.bounding_boxes(css("dialog button")), screen_of(width, height))
    tab.click("Carry on")
  }
}

test "the first descent in README.md lands" {
  set_time_limit(2m)
  tab = open_game()
  tab.key_down("down")
  wait(3520ms)
  expect tab.texts(css("#time, #tufts, #sign b")) == ["3.5 s", "1 of 3", "Carding room"]
  hold(tab, "left", 5s)
  expect time_shown(tab) == "8.5 s"
  hold(tab, "right", 6s)
  expect tab.is_visible("Safe in the basket") and tab.is_focused("Next mill")
}
