import ../testing/moves { reckless, rest }
import ../testing/run { Run }

fn skein_of(stretches: List<Stretch>) -> Skein {
  Skein { stretches, tags: [], weakest: 0, is_broken: true }
}

test "slubs, kinks and thin yarn are each counted" {
  made = skein_of(
    [(15, 60), (14, 150), (18, 160), (7, 60), (4, 150), (8, 149)].map(((fleece, twist)) => Stretch {
      fleece,
      twist,
    })
  )
  expect (made.slubs(), made.kinks(), made.thin_length()) == (2, 3, 30)
}

test "a break is blamed on whatever weakened the stretch most" {
  expect skein_of([Stretch { fleece: 5, twist: 35 }]).fault() == :thin
  expect skein_of([Stretch { fleece: 9, twist: 5 }]).fault() == :loose
  expect skein_of([Stretch { fleece: 16, twist: 5 }]).fault() == :loose
  expect skein_of([Stretch { fleece: 11, twist: 60 }]).fault() == :overswung
}

test "an escape keeps its tag when its stretch has been unpicked" {
  before = Skein(Run(0, "bbbbbbb5555" + rest).trip)
  expect before.tags.map(it => (it.at, it.incident.is_unpicked)) == [(before.weakest, false)]

  after = Skein(Run(0, "bbbbbbb5555" + "8".repeat(16) + rest).trip)
  expect after.stretches.size == 12 and after.tags.size >= 1
  expect after.tags.all(it => it.at == 11 and it.incident.is_unpicked)
}

// This yarn is thin and a little loose, so the spindle's weight alone is 78% of its strength. The
// pull peaks twice as the hurry ends and once as the climb begins, and falls under 50 g each time.
test "a close call that was followed by a rest has a tag, though the yarn snaps later" {
  rested = "5".repeat(160) + "bbbbbbbaaaaaa" + "5".repeat(40)
  made = Skein(Run(0, rested + "99997777" + rest).trip)
  expect made.is_broken
  expect made.tags.map(it => (it.incident.pull, it.incident.strength))
    == [(64, 64), (64, 64), (58, 64)]
}

test "a break that's blamed on a short hurry has thin yarn in its figures" {
  made = Skein(Run(1, "2466666444aa799" + rest).trip)
  expect made.is_broken and made.stretches[made.weakest].fleece == 8 and made.fault() == :thin
  expect made.thin_length() >= 10
}

test "a join's tag is on its knot, then at the end once that's unpicked, and then in its old place" {
  var run = Run(0, reckless)
  run.join()
  expect Skein(run.trip).tags_of(:join).map(it => (it.at, it.incident.is_unpicked)) == [(34, false)]
  expect Skein(run.trip).darns() == 1
  run.play("8".repeat(16))
  expect Skein(run.trip).tags_of(:join).map(it => (it.at, it.incident.is_unpicked)) == [(11, true)]
  run.play("2".repeat(12))
  expect Skein(run.trip).tags_of(:join).map(it => (it.at, it.incident.is_unpicked)) == [(34, true)]
  expect Skein(run.trip).darns() == 0 and not run.trip.yarn.stretches[34].is_knotted
}
