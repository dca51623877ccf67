import test_tabs { BrowserTab, css, wait }
import ./playing { open_game, open_menu }

with test_tabs

fn pressed(tab: BrowserTab) -> List<Text> { tab.texts(css(".pads [aria-pressed=true] span")) }

fn open_on_phone(width: Int, height: Int) -> BrowserTab {
  tab = open_menu(width: width, height: height, has_touch_screen: true)
  tab.tap("Play Lark Mill")
  tab
}

test "two thumbs hold two buttons, and an interrupted touch lets go" {
  tab = open_on_phone(390, 800)
  tab.finger_down("Swing left", 20.0, 20.0)
  tab.finger_down("Let out", 20.0, 20.0, finger: 2)
  wait(500ms)
  expect pressed(tab) == ["Swing left", "Let out"]
  tab.cancel_touch()
  wait(1s)
  expect pressed(tab) == [] and tab.texts(css("#length")) == ["1.8 m"]
}

test "a mouse that's let go away from its button still lets go" {
  tab = open_game()
  tab.point_at("Hurry", 10.0, 10.0)
  tab.pointer_down()
  tab.point_at(css("#stage"), 400.0, 100.0)
  expect pressed(tab) == ["Hurry"]
  tab.pointer_up()
  expect pressed(tab) == []
}

test "a control stays held until both of its keys are let go" {
  tab = open_game()
  tab.key_down("left")
  tab.key_down("a")
  tab.key_up("left")
  expect pressed(tab) == ["Swing left"]
  tab.key_up("a")
  expect pressed(tab) == []
}

test "Pause can be tapped on a phone that's on its side, under the browser's own bars" {
  tab = open_on_phone(740, 280)
  tab.tap("Pause")
  expect tab.is_visible("Paused")
}

test "on a phone, either way up, the panels and buttons are on the screen and apart" {
  set_time_limit(2m)
  var windows: List<(Int, Int)> = [(360, 640), (320, 568), (320, 450)]
  for width in [568, 667, 740, 932] {
    for height in 260..=360 by 20 { windows.push((width, height)) }
  }

  tab = open_on_phone(360, 640)
  for (width, height) in windows {
    tab.resize(width, height)
    boxes = tab.bounding_boxes(css(".gauges, .progress, .tools button, .pads button"))
    for i, box in boxes {
      expect box.x >= 0.0 and box.x + box.width <= F64(width) and box.y + box.height <= F64(height)
      expect not boxes[..i].any(other => other.overlaps(box))
    }
  }
}

test "Climb wins over Hurry and Let out, and Hurry wins over Let out" {
  tab = open_game()
  for key in ["up", "space", "down"] { tab.key_down(key) }
  wait(1s)
  expect tab.texts(css("#length")) == ["1.2 m"]
  tab.key_up("up")
  wait(1s)

  // A steady pace would have made a meter.
  expect tab.texts(css("#length")) == ["2.5 m"]
}
