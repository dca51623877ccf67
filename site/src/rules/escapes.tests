fn escapes_from(pulls: [Int]) -> List<Int> {
  var watch = Watch()
  for pull in pulls {
    _ = watch.note(Escape { at: 0, pull, strength: 200, room: 0 })
  }

  watch.escapes.map(it => it.pull)
}

test "a pull has to reach 85% of the strength, and then ease off" {
  expect escapes_from([50, 169, 50]) == []
  expect escapes_from([50, 170, 50]) == [170]
  expect escapes_from([50, 199, 150]) == []
}

test "a pull that wavers is one escape, which keeps its worst moment" {
  expect escapes_from([171, 150, 200, 140, 180, 139, 175, 0]) == [200, 175]
}
