fn escapes_from(pulls: [Int]) -> List<Int> {
  var watch = Watch()
  for pull in pulls {
    _ = watch.note(Incident { at: 0, pull, strength: 200, room: 0 })
  }

  watch.escapes.map(it => it.pull)
}

test "a pull has to reach 85% of the strength, and then ease off" {
  expect escapes_from([50, 169, 50]) == []
  expect escapes_from([50, 170, 50]) == [170]
  expect escapes_from([50, 199, 150]) == []
}

test "a pull that wavers is one escape, which keeps its worst moment" {
  expect escapes_from([171, 150, 200, 140, 180, 139, 175, 0]) == [200, 175]
}

test "a moment that wasn't narrow is never the one that's kept, though it had less to spare" {
  var watch = Watch()
  for (pull, strength) in [(160, 180), (55, 72), (40, 72)] {
    _ = watch.note(Incident { at: 0, pull, strength, room: 0 })
  }

  expect watch.escapes.map(it => (it.pull, it.strength)) == [(160, 180)]
}

test "only an escape whose stretch has gone is called unpicked, and it stays so" {
  var watch = Watch()
  for (at, pull) in [(19, 170), (19, 0), (20, 170), (20, 0), (21, 170)] {
    _ = watch.note(Incident { at, pull, strength: 200, room: 0 })
  }

  watch.note_size(20)
  watch.note_size(30)
  _ = watch.note(Incident { at: 0, pull: 0, strength: 200, room: 0 })
  expect watch.escapes.map(it => (it.at, it.is_unpicked)) == [(19, false), (20, true), (21, true)]
}
