import test_tabs { BrowserTab, becomes_true, css }
import ../rules/escapes { Incident }
import ../rules/mills { plans }
import ../rules/recording { demos }
import ../rules/skein { Tag }
import ../testing/canvas { color_at }
import ../testing/moves { rash, reckless, rest, snapping_again }
import ../testing/playing { hold, open_game, play_moves }
import ../testing/run { Run, darn }

const escape_color = "#fff3d0"

fn hank_of(stretches: List<Stretch>, tied_at: [Size]) -> Hank {
  tied = List.filled_by(tied_at.size, number => {
    at = tied_at[number]
    Tag { kind: :escape, number, incident: Incident { at, pull: 170, strength: 180, room: 0 }, at }
  })

  Hank(Skein { stretches, tags: tied, weakest: 0, is_broken: false })
}

fn even_yarn(size: Size) -> List<Stretch> { List.filled(size, Stretch { fleece: 10, twist: 60 }) }

fn Hank.has_in_picture(self, center: Vector, radius: F64) -> Bool {
  (center.x.abs() + radius) * @scale() <= width / 2.0
    and (center.y.abs() + radius) * @scale() <= height / 2.0
}

test "every stretch has its own place inside the picture, however long the yarn is" {
  laid = hank_of(even_yarn(each(12, 120, 300, 900)), [])
  points = laid.lies.map(it => it.point(0.5))
  for i, point in points {
    expect laid.has_in_picture(point, 17.6)
    expect points[..i].all(other => (other - point).length() > 10.0)
  }
}

// A tag is 24 across. The longest slub reaches 17.6 from its middle, a pigtail reaches 29.3, and a
// knot's ends don't reach that far.
fn Hank.shows_every_tag(self) -> Bool {
  positions = @tagging.spots.map(it => it.position())
  for i, position in positions {
    if not @has_in_picture(position, 12.0) { return false }
    if positions[..i].any(other => (other - position).length() <= 24.0) { return false }
    for j, lie in @lies {
      reach = if @made.stretches[j].is_kinked() or @made.stretches[j].is_knotted {
        29.3
      } else {
        17.6
      }

      if (lie.point(0.5) - position).length() < 12.0 + reach { return false }
    }
  }

  positions.size == @made.tags.size
}

test "tags on one stretch or on its neighbors are apart, inside the picture and off the yarn" {
  expect hank_of(even_yarn(60), List.filled(20, 20)).shows_every_tag()
  expect hank_of(even_yarn(60), [20, 20, 21]).shows_every_tag()
  expect hank_of(even_yarn(30), List.filled(17, 29)).shows_every_tag()
  expect hank_of(even_yarn(each(12, 900)), List.filled(300, 11)).shows_every_tag()
}

test "any tags on any yarn are apart, inside the picture and off the yarn" (
  pattern: [Stretch; 7],
  extra: u8,
  places: List<u16>,
) {
  stretches = List.filled_by(12 + Int(extra), i => pattern[i % 7])
  expect hank_of(stretches, places.map(it => Int(it) % stretches.size)).shows_every_tag()
}

test "a few tags hang close to their own stretches, and don't shrink the picture" {
  size = each(30, 60, 120)
  laid = hank_of(even_yarn(size), [size - 1, size - 8, size - 8])
  expect laid.scale() == hank_of(even_yarn(size), []).scale() and laid.scale() > 1.0
  for i, tag in laid.made.tags {
    expect (laid.tagging.spots[i].position() - laid.lies[tag.at].point(0.5)).length() < 60.0
  }
}

fn color_in_picture(tab: BrowserTab, point: Vector, laid: Hank) -> Text {
  spot = (point * laid.scale() + at(width, height) / 2.0)
    * (tab.bounding_box(css("#skein")).width / width)
  color_at(tab, "#skein", spot.x, spot.y)
}

test "the picture has the yarn in its colors, a tag for each escape, and a ring at the break"
    with test_tabs {
  set_time_limit(2m)
  tab = open_game()
  play_moves(tab, reckless, then_wait: 3500ms)
  made = Skein(Run(0, reckless).trip)
  laid = Hank(made)
  lies = laid.lies
  expect color_in_picture(tab, lies[2].point(0.3), laid) == wool.color_of(:cream)
  expect color_in_picture(tab, lies[22].point(0.3), laid) == wool.color_of(:weld)
  expect color_in_picture(tab, lies[34].point(0.5) + at(0.0, 14.0), laid) == mark.color
  expect laid.tagging.spots.map(it => color_in_picture(tab, it.position() + at(7.0, 0.0), laid))
    == [escape_color, escape_color]

  // The broken stretch is a gap, and both tags have a string that leads to it.
  expect color_in_picture(tab, lies[34].point(0.8), laid) != wool.color_of(:weld)
  expect color_in_picture(tab, lies[35].point(0.8), laid) == wool.color_of(:weld)
  for spot in laid.tagging.spots {
    string = spot.position() + (lies[34].point(0.5) - spot.position()).unit() * 14.0
    expect color_in_picture(tab, string, laid) == escape_color
  }

  // The last stretch is a kink, whose pigtail is a ring that stands out from the yarn.
  across = (lies[52].to - lies[52].from).unit().turned()
  expect color_in_picture(tab, lies[52].point(0.5) + across * 25.5, laid) == wool.color_of(:weld)
}

test "the ring, the tags and all of the yarn are there as soon as the result opens" with test_tabs {
  set_time_limit(2m)
  tab = open_game()
  play_moves(tab, reckless, then_wait: 0s)
  expect becomes_true(3s, () => tab.is_visible("Snapped!"))
  laid = Hank(Skein(Run(0, reckless).trip))
  expect color_in_picture(tab, laid.lies[34].point(0.5) + at(0.0, 14.0), laid) == mark.color
  expect laid.tagging.spots.map(it => color_in_picture(tab, it.position() + at(7.0, 0.0), laid))
    == [escape_color, escape_color]

  // The last of the yarn is still dim, but its yellow stands out from the purple behind it.
  last = color_in_picture(tab, laid.lies[51].point(0.3), laid)
  expect last != wool.color_of(:weld) and last[3..5] > last[5..7]
}

test "a slub is drawn fatter than the yarn on either side of it" with test_tabs {
  set_time_limit(2m)
  moves = "255555bbbbbbbb55444444666666"
  tab = open_game()
  play_moves(tab, moves, then_wait: 3500ms)
  made = Skein(Run(0, moves + rest).trip)
  slub = made.stretches.find_where(it => it.is_slub()) else panic("the pause left no slub")
  laid = Hank(made)
  lies = laid.lies
  is_fat = [slub - 1, slub, slub + 1].map(i => {
    beside = lies[i].point(0.5) - (lies[i].to - lies[i].from).unit().turned() * 7.6
    color_in_picture(tab, beside, laid) == wool.color_of(made.stretches[i].dye)
  })

  expect is_fat == [false, true, false] and tab.texts(css("#figures dd"))[0] == "1"
}

// Whether a stretch's own color is at any of these offsets from its middle. An offset's x is along
// the yarn, and its y is across it.
fn Hank.shows_stretch(self, tab: BrowserTab, i: Size, offsets: [Vector]) -> Bool {
  along = (@lies[i].to - @lies[i].from).unit()
  offsets.any(offset => {
    point = @lies[i].point(0.5) + along * offset.x + along.turned() * offset.y
    color_in_picture(tab, point, self) == wool.color_of(@made.stretches[i].dye)
  })
}

// In each of these skeins, a kink meets a slub of another color on the next loop.
test "every slub and kink can be seen on a crowded skein" with test_tabs {
  set_time_limit(3m)
  (number, moves) = each(
    (0, "222222222222222226444445555555114111111662222266666111bbb444446666688844444666664444"),
    (1, "22222444444266664222244555444444441111155466333444444311333333311111bbb44444666"),
  )
  tab = open_game(mill: plans[number].name)
  play_moves(tab, moves, then_wait: 3500ms)
  laid = Hank(Skein(Run(number, moves + rest).trip))
  expect laid.made.slubs() > 0 and laid.made.kinks() > 0
  bulge = [at(-7.0, 8.0), at(7.0, 8.0), at(-7.0, -8.0), at(7.0, -8.0)]
  for i, yarn in laid.made.stretches {
    pigtail = at(0.0, if i % 2 == 0 { 25.5 } else { -25.5 })
    if yarn.is_kinked() { expect laid.shows_stretch(tab, i, [pigtail]) }
    if yarn.is_slub() { expect laid.shows_stretch(tab, i, bulge) }
  }
}

test "a join's tag is a diamond of its own color, and an escape's is round" with test_tabs {
  set_time_limit(3m)
  (number, snaps, counts) = each(
    (0, [reckless, snapping_again].list(), (2, 1)),
    (1, [rash, rash, rash, rash].list(), (0, 3)),
  )
  tab = open_game(mill: plans[number].name)
  var run = Run(number, "")
  for i, moves in snaps {
    if i > 0 { tab.click("Join the yarn") }
    run.join()
    play_moves(tab, moves, then_wait: 3500ms)
    run.play(moves)
  }

  laid = Hank(Skein(run.trip))
  expect laid.shows_every_tag()
  expect (laid.made.tags_of(:escape).size, laid.made.tags_of(:join).size) == counts
  for i, spot in laid.tagging.spots {
    color = if i < counts.0 { escape_color } else { wool.stitch_color }
    sides = [at(8.0, 0.0), at(-8.0, 0.0), at(0.0, 8.0), at(0.0, -8.0)]
    expect sides.all(it => color_in_picture(tab, spot.position() + it, laid) == color)

    // A disc takes these in, and a diamond doesn't. A string may cross one of them.
    corners = [at(6.4, 6.4), at(-6.4, 6.4), at(6.4, -6.4), at(-6.4, -6.4)]
    filled = corners.count(it => color_in_picture(tab, spot.position() + it, laid) == color)
    expect if i < counts.0 { filled >= 3 } else { filled <= 1 }
  }
}

test "the skein has stitches on each darn and nowhere else, and a knot at the join" with test_tabs {
  set_time_limit(2m)
  tab = open_game()
  play_moves(tab, reckless)
  tab.click("Join the yarn")
  hold(tab, "e", 240ms)
  play_moves(tab, snapping_again, then_wait: 3500ms)
  var run = Run(0, reckless)
  run.join()
  run.hold(darn, 240)
  run.play(snapping_again)
  laid = Hank(Skein(run.trip))
  var stitched = List<Size>()
  for i, lie in laid.lies {
    stitch = lie.point(0.5) - (lie.to - lie.from).unit() * 4.8
    if color_in_picture(tab, stitch, laid) == wool.stitch_color { stitched.push(i) }
  }

  expect stitched == [34, 35]
  ends = [at(5.7, 19.0), at(-5.7, -19.0)]
  expect [33, 34].map(i => laid.shows_stretch(tab, i, ends)) == [false, true]
}

test "with a few tags, a skein of any length fills most of its picture's width" {
  size = each(12, 18, 30, 53, 80, 119, 200, 300, 900)
  var stretches = even_yarn(size)
  stretches[size - 1].twist = each(60, 150)
  laid = hank_of(stretches, [0, size / 2, size - 1])

  // The frame's ends stand in for the yarn, if that's too short to go round them.
  across =
    laid.lies.map(it => it.point(0.5).x.abs() + 5.0) + [peg_offset(size) + inner_radius - 7.0]
  expect laid.shows_every_tag() and across.any(it => 2.0 * it * laid.scale() > width * 0.72)
}

// Each line used to be under 45 pixels wide here.
test "on the smallest phone, both lines of the label are large enough to read" with test_tabs {
  set_time_limit(2m)
  tab = open_game(width: 320, height: 480)
  play_moves(tab, reckless, then_wait: 3500ms)
  skein = tab.bounding_box(css("#skein"))
  for y in [-4.0, 10.0] {
    inked = List
      .filled_by(121, i => F64(i) - 60.0)
      .filter(
        x => tab.color_at(css("#skein"), skein.width / 2.0 + x, skein.height / 2.0 + y).r < 120
      )
    expect 60.0 < inked[inked.size - 1] - inked[0] < 110.0
  }
}

// Neighbors overlap near the ends of a stretch, but not at 0.35 of the way along it.
test "yarn that's still to wind on is dimmed evenly" with test_tabs {
  set_time_limit(2m)
  tab = open_game()
  play_moves(tab, demos[0], then_wait: 0s)
  expect becomes_true(3s, () => tab.is_visible("Safe in the basket"))
  laid = Hank(Skein(Run(0, demos[0] + rest).trip))
  for i in 100..110 {
    reds = [0.22, 0.35, 0.8, 0.92].map(share => {
      color_in_picture(tab, laid.lies[i].point(share), laid)[1..3].parse_digits(16)
        else panic("no color")
    })

    expect reds.all(it => 60 < it < 170 and (it - reds[1]).abs() <= 6)
  }
}
