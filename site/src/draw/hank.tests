import test_tabs { BrowserTab, css }
import ../playing { color_at, open_game, play_moves, reckless }
import ../rules/mills { played }
import ../rules/escapes { Escape }
import ../rules/skein { Tag }
import ../rules/stretch { Stretch }

test "every stretch has its own place inside the picture, however long the yarn is" {
  size = each(12, 120, 300, 900)
  scale = fit(winding(size))
  points = winding(size).map(it => it.point(0.5))
  for i, point in points {
    expect point.x.abs() * scale < width / 2.0 and point.y.abs() * scale < height / 2.0
    expect points[..i].all(other => (other - point).length() > 10.0)
  }
}

test "tags on one stretch don't cover each other" {
  tag = Tag { escape: Escape { at: 20, pull: 170, strength: 180, room: 0 }, at: 20 }
  stretches = List.filled(60, Stretch { fleece: 10, twist: 60 })
  made = Skein { stretches, tags: List.filled(20, tag), weakest: 20, is_broken: false }
  positions = tag_positions(made, winding(60))
  for i, position in positions {
    expect positions[..i].all(it => (it - position).length() > 20.0)
  }
}

fn color_in_picture(tab: BrowserTab, point: Vector, lies: [Lie]) -> Text {
  spot =
    (point * fit(lies) + at(width, height) / 2.0) * (tab.bounding_box(css("#skein")).width / width)
  color_at(tab, "#skein", spot.x, spot.y)
}

test "the picture has the yarn in its colors, a tag for each escape, and a ring at the break"
    with test_tabs {
  set_time_limit(2m)
  tab = open_game()
  play_moves(tab, reckless, then_wait: 3500ms)
  made = Skein(played(0, reckless))
  lies = winding(made.stretches.size)
  expect color_in_picture(tab, lies[2].point(0.3), lies) == wool.color_of(:cream)
  expect color_in_picture(tab, lies[22].point(0.3), lies) == wool.color_of(:weld)
  expect color_in_picture(tab, lies[34].point(0.5) + at(0.0, 14.0), lies) == mark.color
  expect tag_positions(made, lies).map(it => color_in_picture(tab, it + at(7.0, 0.0), lies))
    == [tag_color, tag_color]
}

test "a slub is drawn fatter than the yarn on either side of it" with test_tabs {
  set_time_limit(2m)
  moves = "255555bbbbbbbb55444444666666"
  tab = open_game()
  play_moves(tab, moves, then_wait: 3500ms)
  made = Skein(played(0, moves))
  slub = made.stretches.find_where(it => it.is_slub()) else panic("the pause left no slub")
  lies = winding(made.stretches.size)
  is_fat = [slub - 1, slub, slub + 1].map(i => {
    beside = lies[i].point(0.5) - (lies[i].to - lies[i].from).unit().turned() * 7.6
    color_in_picture(tab, beside, lies) == wool.color_of(made.stretches[i].dye)
  })

  expect is_fat == [false, true, false] and tab.texts(css("#figures dd"))[0] == "1"
}
