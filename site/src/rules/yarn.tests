fn yarn_of(fleeces: [Fleece], twist: Twist = 60) -> Yarn {
  var made = Yarn(500)
  for fleece in fleeces { _ = made.draft(fleece, twist) }
  made
}

test "it bears a pull of exactly its strength, and breaks at one gram more" {
  var made = yarn_of([10, 6, 9])
  made.bear(108)
  expect made.snap is none
  made.bear(109)
  expect made.snap == Snap { at: 13, pull: 109 }
}

test "a pull that's too much for several stretches still breaks the weakest" {
  var made = yarn_of([7, 5, 6, 5])
  made.bear(1000)
  expect made.snap?.at == 13
}

test "a thick stretch with no twist is weaker than a thin one with enough" {
  var made = yarn_of([7])
  _ = made.draft(12, 0)
  expect made.weakest() == 13 and made.strength() == 97
}

test "unpicking a thin stretch gives back its fleece, and moves the mark" {
  var made = yarn_of([9, 5])
  expect (made.weakest(), made.unspun) == (13, 486)
  expect made.unpick()?.fleece == 5
  expect (made.weakest(), made.unspun) == (12, 491)
  _ = made.unpick()
  expect made.unpick() is none and made.length() == 120
}

test "the last of the fleece never makes a thin stretch" {
  var made = Yarn(21)
  expect made.draft(10, 60) and made.draft(18, 60) and not made.draft(4, 60)
  expect made.stretches.last()?.fleece == 11 and made.unspun == 0
  made.gather(9, :woad)
  expect not made.draft(10, 60)
  made.gather(1, :moss)
  expect made.draft(10, 60) and made.stretches.last()?.dye == :moss
}

test "twist firms up loose yarn before it makes a kink, which shortens the line" {
  var made = yarn_of([10, 10], twist: 10)
  expect not made.wind_up(50, 200) and not made.wind_up(50, 200)
  expect made.strength() == 180 and made.length() == 140
  expect not made.wind_up(50, 200) and made.wind_up(50, 200)
  expect made.length() == 133
}

test "a slow spindle can't make a kink" {
  var made = yarn_of([10])
  for _ in 0..20 { expect not made.wind_up(50, 149) }
}

test "broken yarn stays as it broke" {
  var made = yarn_of([10, 6], twist: 10)
  made.bear(200)
  broken = copy made
  expect not made.draft(4, 0) and made.unpick() is none and not made.wind_up(50, 200)
  expect not made.darn()
  made.bear(300)
  expect made == broken
}

test "a kink counts as three centimeters of the way from the hook" {
  made = yarn_of([10, 10, 10], twist: 150)
  expect [0, 12, 14].map(at => made.length_before(at)) == [0, 120, 126]
}

test "a darn mends a thin, loose stretch in its own color, and leaves a slub or a kink as it is" {
  (fleece, twist, after) = each((4, 10, (10, 40)), (16, 0, (16, 40)), (9, 150, (10, 150)))
  var made = Yarn(0)
  made.gather(100, :woad)
  expect made.draft(fleece, twist) and made.darn() and not made.darn()
  expect made.stretches[12]
    == Stretch { fleece: after.0, twist: after.1, dye: :woad, is_darned: true }
  expect made.unspun == 100 - after.0
}

test "a join unpicks the surplus, and darns and knots the snapped stretch alone" {
  var made = yarn_of([6, 4, 5, 9, 12])
  expect not made.join(15)
  made.bear(100)
  expect made.join(15) and made.snap is none and made.unspun == 500 - 6 - 10 - 5
  expect made.stretches[12..].map(it => (it.fleece, it.is_darned, it.is_knotted))
    == [(6, false, false), (10, true, true), (5, false, false)]

  // It breaks again by the same rule.
  made.bear(90)
  expect made.snap is none
  made.bear(91)
  expect made.snap == Snap { at: 14, pull: 91 }
}

test "a join's darn can be paid for by its own unpicking, but has to be paid for" {
  var made = Yarn(25)
  for fleece in [4, 5, 16] { _ = made.draft(fleece, 60) }
  made.bear(100)
  expect made.unspun == 0 and not made.join(15) and made.snap is not none
  expect made.join(14) and made.unspun == 10
}

test "a join may leave a stretch of 60 g, but not one of 59 g" {
  var made = yarn_of([4], twist: 0)
  for twist in [29, 28] { _ = made.draft(4, twist) }
  expect made.stretches[13..].map(it => it.strength()) == [60, 59]
  made.bear(50)
  expect not made.join(15) and made.join(14) and made.strength() == 60
}

test "a leader that snaps is knotted, and is no stronger for it" {
  var made = Yarn(0)
  made.bear(199)
  expect made.join(leader_size) and made.strength() == 198
  expect made.marked() == Stretch { ..leader, is_knotted: true }
}
