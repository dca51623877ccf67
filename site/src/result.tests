import test_tabs { BoundingBox, BrowserTab, css, wait }
import ./rules/recording { demos }
import ./testing/layout { expect_apart_within, is_within, screen_of, usual_windows }
import ./testing/moves { rash, reckless, snapping_again }
import ./testing/playing { hold, open_game, play_moves, time_shown }

with test_tabs

// This yarn has 53 stretches. The 15th to the 52nd are thin, the 35th is the first with only 4
// units of fleece, and the last is a kink.
test "a snap says where and why, and lists the escapes before it" {
  set_time_limit(2m)
  tab = open_game()
  play_moves(tab, reckless)
  expect tab.texts(css("#verdict")) == [
    "A pull of 146 g broke a stretch that held 72 g, 3.4 m from the hook. That stretch was hurried, and came out thin.",
  ]
  expect tab.texts(css("#pull b, #pull small")) == ["146 g", "Weakest holds 72 g"]
  expect tab.texts(css("#figures dd")) == ["0", "1", "3.8 m", "2", "374 of 1182", "0", "0"]
  expect tab.texts(css("#escapes span"))
    == ["Carding room: 68 g on 72 g", "Carding room: 72 g on 72 g"]

  for (width, height) in [(320, 568), (800, 500)] {
    tab.resize(width, height)
    expect not tab.bounding_box("Save picture").overlaps(tab.bounding_box(css("#skein")))
  }

  tab.click("Save picture")
  wait(1s)
  expect tab.downloads().map(it => (it.name, it.body[1..4] == "PNG".bytes))
    == [("Lark Mill skein.png", true)]
}

// This has the leader's 12 stretches of 11 units, 106 of 10 units, and one of 14, which isn't a
// slub.
test "a clean landing has no flaws to list, and still marks its weakest stretch" {
  set_time_limit(2m)
  tab = open_game()
  play_moves(tab, demos[0])
  expect tab.texts(css("#verdict"))
    == ["The ring marks the weakest stretch, 1.2 m from the hook. It holds 180 g."]
  expect tab.texts(css("#figures dd")) == ["0", "0", "0.0 m", "0", "1206 of 1882", "0", "0"]
  expect tab.count(css("#escapes, #joins")) == 0
}

test "a landing at the height of a close call lists it, with the pull that's left on the gauge" {
  set_time_limit(2m)
  tab = open_game()
  play_moves(tab, "222222222313333311111331112aaaab33333ccc1111")
  expect tab.is_visible("Safe in the basket") and tab.texts(css("#pull b")) == ["85 g"]
  expect tab.texts(css("#escapes span"))
    == ["Packing floor: 83 g on 90 g", "Packing floor: 85 g on 90 g"]
}

test "the result after a join lists the old escapes and the join, and counts the darns" {
  set_time_limit(2m)
  tab = open_game()
  play_moves(tab, reckless)
  tab.click("Join the yarn")
  hold(tab, "e", 240ms)
  play_moves(tab, snapping_again)
  expect tab.texts(css("#escapes span"))[..2]
    == ["Carding room: 68 g on 72 g", "Carding room: 72 g on 72 g"]
  expect tab.texts(css("#joins b, #joins span"))
    == ["A", "Carding room: joined after 146 g broke 72 g"]
  expect tab.texts(css("#figures dt, #figures dd"))[10..] == ["Darns", "2", "Joins", "1"]
}

test "the fourth snap's result lists three joins, though their knots have been unpicked" {
  set_time_limit(2m)
  tab = open_game(mill: "Teasel Mill", width: 320, height: 480)
  for _ in 0..3 {
    play_moves(tab, rash)
    tab.click("Join the yarn")
  }

  play_moves(tab, rash)
  expect tab.texts(css("#joins b")) == ["A", "B", "C"]
  expect tab.texts(css("#joins span"))[0]
    == "Sorting loft: joined after 121 g broke 108 g, since unpicked"
  expect tab.texts(css("#figures dd"))[5..] == ["0", "3"]
  expect_in_sight(tab, 320, 480)
}

// The skein's ring and tags are inside its canvas, so they're in sight if all of that is.
fn expect_in_sight(tab: BrowserTab, width: Int, height: Int) {
  dialog = tab.bounding_box(css("dialog"))
  expect is_within(dialog, screen_of(width, height))
  expect not tab.overflows_horizontally(css("dialog"))
  expect is_within(tab.bounding_box(css("#skein")), tab.bounding_box(css("figure")))

  // The footer lies over whatever has to be scrolled to.
  footer = tab.bounding_box(css("dialog footer"))
  expect is_within(footer, dialog)
  expect_apart_within(tab.bounding_boxes(css("dialog button")), footer)
  expect not tab.overflows_horizontally(css("dialog button"))
  parts = tab.bounding_boxes(css("dialog h2, #rosettes, #verdict, #skein"))
  expect_apart_within(parts, BoundingBox { ..dialog, height: footer.y - dialog.y })
}

test "a landing's result is in sight on a phone's side" {
  set_time_limit(2m)
  tab = open_game(width: 740, height: 280)
  play_moves(tab, demos[0], then_wait: 3s)
  expect_in_sight(tab, 740, 280)
  expect tab.bounding_box(css("#skein")).width > 370.0
}

test "a break's result is in sight on a phone's side, and stays so when the phone is turned" {
  set_time_limit(2m)
  tab = open_game(width: 844, height: 390)
  play_moves(tab, reckless, then_wait: 3s)
  expect tab.has_text(css("#verdict"), "146") and tab.count(css("#escapes li")) == 2
  expect_in_sight(tab, 844, 390)
  tab.resize(320, 568)
  expect_in_sight(tab, 320, 568)
  expect tab.has_text(css("#verdict"), "3.4\u{a0}m")
  expect tab.has_text(css("#escapes"), "68\u{a0}g on 72\u{a0}g")
}

test "on a touch screen, a snap's result opens with every button in sight, and named" {
  set_time_limit(2m)
  tab = open_game(width: 320, height: 480, has_touch_screen: true)
  play_moves(tab, reckless)
  for (width, height) in usual_windows {
    tab.resize(width, height)
    expect_in_sight(tab, width, height)
    expect ["Save picture", "All mills", "Spin again", "Join the yarn"].all(
      it => tab.is_visible(it)
    )
    expect tab.has_text(css("dialog footer"), "Save picture")
  }

  tab.tap("Join the yarn")
  expect tab.texts(css("#time")) == ["14.6 s"]
}

// These have the most buttons, the longest verdict, and a list of escapes to scroll through.
test "any result is in sight in a window of any shape, and its skein is no speck" {
  set_time_limit(5m)
  (mill, moves, says, escapes) = each(
    ("Lark Mill", demos[0], "Next mill", 0),
    ("Teasel Mill", "44444666666111666", "Swing lower", 0),
    ("Teasel Mill", "bbbbb55546665556666aaaa5555566444", "came out thin", 6),
  )
  tab = open_game(mill: mill, width: 320, height: 568, has_touch_screen: each(false, true))
  play_moves(tab, moves)
  expect tab.has_text(css("dialog"), says) and tab.count(css("#escapes li")) == escapes
  tab.set_frame_rate(2)
  var windows: List<(Int, Int)> = [
    (320, 568), (320, 480), (390, 844), (520, 520), (768, 1024), (480, 320),
  ]
  for width in [568, 667, 740, 844, 1280] {
    for height in [260, 280, 320, 390, 480, 560, 561, 800] { windows.push((width, height)) }
  }

  for (width, height) in windows {
    tab.resize(width, height)
    expect_in_sight(tab, width, height)
    skein = tab.bounding_box(css("#skein"))
    expect skein.width >= F64(width) * 0.45 or skein.height >= F64(height) * 0.35
  }

  // The rest can be scrolled to.
  for (width, height) in [(320, 568), (740, 280)] {
    tab.resize(width, height)
    tab.scroll_by(css("dialog"), 0.0, 2000.0)
    footer = tab.bounding_box(css("dialog footer"))
    expect tab.bounding_boxes(css("#figures, #escapes")).all(it => it.y + it.height <= footer.y)
  }
}

test "a landing in the last mill has no Next mill, and Enter spins again" {
  set_time_limit(3m)
  tab = open_game(mill: "Old Titan")
  play_moves(tab, demos[4])
  figures = tab.texts(css("#figures dd"))
  expect time_shown(tab) == "45.8 s" and figures[0] == "7" and figures[4] == "2868 of 3682"
  expect tab.texts(css("#escapes span")) == ["Wool loft: 168 g on 180 g"]
  expect tab.texts(css("dialog footer button")) == ["Save picture", "All mills", "Spin again"]
  tab.press("enter")
  expect tab.texts(css("#time, #tufts")) == ["0.0 s", "0 of 8"]
  expect tab.texts(css("#sign small")) == ["Room 1 of 5 · 0.0 s"]
}

test "escapes and a join are still listed after a climb has unpicked them" {
  set_time_limit(2m)
  tab = open_game()
  play_moves(tab, reckless)
  tab.click("Join the yarn")
  play_moves(tab, "8".repeat(16) + "aaaaa9999")
  expect time_shown(tab) == "20.3 s"
  expect tab.texts(css("#verdict"))[0]
    .starts_with("A pull of 91 g broke a stretch that held 90 g, 2.6 m from the hook.")
  expect tab.texts(css("dialog ol b")) == ["1", "2", "A"]
  expect tab.texts(css("dialog ol span")) == [
    "Carding room: 68 g on 72 g, since unpicked",
    "Carding room: 72 g on 72 g, since unpicked",
    "Carding room: joined after 146 g broke 72 g, since unpicked",
  ]
  expect tab.texts(css("#figures dt, #figures dd"))[10..] == ["Darns", "0", "Joins", "1"]
  expect tab.texts(css("#joins-left")) == ["2 left"]
}

test "a break in loose yarn is blamed on the twist, with no thin yarn in the figures" {
  set_time_limit(2m)
  tab = open_game()
  play_moves(tab, "2".repeat(32) + "7777777733333")
  expect time_shown(tab) == "10.6 s"
  expect tab.texts(css("#verdict")) == [
    "A pull of 82 g broke a stretch that held 81 g, 5.6 m from the hook. That stretch had too little twist. Brush the beams to keep the spin up.",
  ]
  expect tab.texts(css("#figures dt, #figures dd"))[4..6] == ["Thin yarn", "0.0 m"]
}
