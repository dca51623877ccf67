import test_tabs { BoundingBox, BrowserTab, css, role, wait }
import ./rules/mills { plans }
import ./rules/recording { demos }
import ./testing/canvas { color_at }
import ./testing/layout { margin_in, varied_windows }
import ./testing/moves { rash, reckless }
import ./testing/playing { hold, open_game, open_menu, play_moves, time_shown }

with test_tabs

fn sign(tab: BrowserTab) -> List<Text> { tab.texts(css("#sign b, #sign small")) }

test "the demo has no sign, and a descent's first one stays up until the clock has run for 3 s" {
  set_time_limit(2m)
  tab = open_menu(width: 1280, height: 800)
  tab.set_frame_rate(10)
  for _ in 0..4 {
    expect sign(tab) == []
    wait(1s)
  }

  tab.click("Play Lark Mill")
  wait(10s)
  expect sign(tab) == ["Wool loft", "Room 1 of 3 · 0.0 s"]
  expect tab.texts(css("[role=status] #sign b")) == ["Wool loft"]
  hold(tab, "e", 2900ms)
  expect time_shown(tab) == "2.9 s" and sign(tab) == ["Wool loft", "Room 1 of 3 · 0.0 s"]
  wait(100ms)
  expect time_shown(tab) == "3.0 s" and sign(tab) == []
  tab.press("r")
  expect sign(tab) == ["Wool loft", "Room 1 of 3 · 0.0 s"]
  tab.click("Pause")
  tab.click("All mills")
  expect sign(tab) == []
}

test "a newer sign replaces the last, and comes down after 3 s" {
  set_time_limit(2m)
  tab = open_game(width: 1280, height: 800)
  play_moves(tab, "22222bbb1111aaaaaa", then_wait: 0s)
  expect sign(tab) == ["Carding room", "Room 2 of 3 · 1.9 s"]
  wait(480ms)
  expect time_shown(tab) == "4.8 s" and sign(tab) == ["Packing floor", "Room 3 of 3 · 4.7 s"]
  wait(2800ms)
  expect time_shown(tab) == "7.6 s" and sign(tab) == ["Packing floor", "Room 3 of 3 · 4.7 s"]
  wait(200ms)
  expect time_shown(tab) == "7.8 s" and sign(tab) == []
}

test "a pause keeps a sign up" {
  set_time_limit(2m)
  tab = open_game()
  play_moves(tab, "22222bbb55", then_wait: 0s)
  tab.press("p")
  wait(10s)
  expect sign(tab) == ["Carding room", "Room 2 of 3 · 1.9 s"]
  tab.click("Carry on")
  wait(2400ms)
  expect time_shown(tab) == "4.8 s" and sign(tab) == ["Carding room", "Room 2 of 3 · 1.9 s"]
  wait(200ms)
  expect time_shown(tab) == "5.0 s" and sign(tab) == []
}

test "no sign goes up on climbing back into the loft, or on coming down again" {
  set_time_limit(2m)
  tab = open_game()
  play_moves(tab, "22222bbb5555555555555", then_wait: 0s)
  for (moves, advice) in [("8888888", "sink through the hatch"), ("222222225555", "Stop short")] {
    expect sign(tab) == []
    play_moves(tab, moves, then_wait: 0s)
    expect sign(tab) == [] and tab.has_text(css(".advice"), advice)
  }
}

test "a snap takes the sign down, a join puts it up again, and so does Restart" {
  set_time_limit(2m)
  tab = open_game(mill: "Teasel Mill")
  play_moves(tab, rash[..6], then_wait: 0s)
  expect sign(tab) == ["Sorting loft", "Room 1 of 4 · 0.0 s"]
  play_moves(tab, rash[6..], then_wait: 0s)
  expect time_shown(tab) == "1.6 s" and sign(tab) == []
  wait(2s)
  tab.click("Join the yarn")
  expect sign(tab) == ["Sorting loft", "Room 1 of 4 · 11.6 s"]
  tab.click("Restart")
  expect sign(tab) == ["Sorting loft", "Room 1 of 4 · 0.0 s"]
}

test "a join's sign is for the room where the spindle hangs, and waits with the clock" {
  set_time_limit(2m)
  tab = open_game()
  play_moves(tab, reckless)
  tab.click("Join the yarn")
  wait(4s)
  expect sign(tab) == ["Carding room", "Room 2 of 3 · 14.6 s"]
}

// Darn has nothing to mend on the leader, so holding it only starts the clock.
test "after a join at the leader, the room below has a sign again" {
  set_time_limit(3m)
  tab = open_game()
  tab.set_frame_rate(10)
  hold(tab, "e", 48s)
  tab.set_frame_rate(25)
  play_moves(tab, "bbbbbbbbbb", then_wait: 0s)
  expect sign(tab) == ["Carding room", "Room 2 of 3 · 49.4 s"]
  play_moves(tab, "1")
  expect sign(tab) == []
  tab.click("Join the yarn")
  expect sign(tab) == ["Wool loft", "Room 1 of 3 · 60.4 s"]
  hold(tab, "e", 13 * 240ms)
  play_moves(tab, "bbbbbb5", then_wait: 0s)
  expect sign(tab) == ["Carding room", "Room 2 of 3 · 65.0 s"]
}

// Both lines are 1.25 times as high as their type.
fn expect_readable(tab: BrowserTab) {
  board = tab.bounding_box(css("#sign"))
  lines = tab.bounding_boxes(css("#sign b, #sign small"))
  expect lines[0].height >= 18.0 * 1.25 and lines[1].height >= 12.0 * 1.25
  expect not lines[0].overlaps(lines[1]) and not tab.overflows_horizontally(css("#sign, #sign *"))
  for line in lines {
    // The nails take 14 pixels at each end.
    expect board.x + 14.0 <= line.x and line.x + line.width <= board.x + board.width - 14.0
    expect board.y <= line.y and line.y + line.height <= board.y + board.height
  }

  others = tab.bounding_boxes(css(".panel, button, .advice span, dialog"))
  expect not others.any(it => it.overlaps(board))
}

test "in any window the board lies along the top from wall to wall, with its words whole" {
  set_time_limit(2m)
  tab = open_game(mill: "Old Titan", has_touch_screen: each(false, true))
  for (width, height) in varied_windows {
    tab.resize(width, height)
    wait(40ms)
    expect sign(tab) == ["Wool loft", "Room 1 of 5 · 0.0 s"]
    expect_readable(tab)

    // The view has room for 844 cm across, which takes in both walls, and for 780 cm down.
    (stage, board) = (tab.bounding_box(css("#stage")), tab.bounding_box(css("#sign")))
    across = min(stage.width - 2.0 * margin_in(tab), stage.height * 844.0 / 780.0)
    expect board.y == stage.y and board.height == 48.0 and board.width.is_near(across, 1.0)
    expect (board.x + board.width / 2.0).is_near(F64(width) / 2.0, 0.5)
  }
}

test "the longest name is whole in any window, even in a pause" {
  set_time_limit(3m)
  longest = plans.flat_map(plan => plan.storeys.map(it => it.name)).max_by(it => it.size)
  expect longest == "Counting house"
  tab = open_game(mill: "Thrift Mill", width: 568, height: 260)
  play_moves(tab, demos[3][..67], then_wait: 0s)
  tab.press("p")
  for (width, height) in varied_windows {
    tab.resize(width, height)
    wait(40ms)
    expect sign(tab)[0] == "Counting house"
    expect_readable(tab)
  }
}

test "the mill isn't moved or shrunk for a sign" {
  (width, height) = each((320, 480), (568, 260))
  tab = open_game(width: width, height: height)
  stage = tab.bounding_box(css("#stage"))
  wall = tab.bounding_box(css("#sign")).x + 3.0
  column = List.filled_by(40, i => 4.0 * F64(i))
  before = column.map(y => color_at(tab, "#stage", wall, y))
  expect before.has("#69403f")
  hold(tab, "e", 3200ms)
  expect sign(tab) == [] and tab.bounding_box(css("#stage")) == stage
  expect column.map(y => color_at(tab, "#stage", wall, y)) == before
}
