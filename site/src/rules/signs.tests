// Signs in the real mills.
import random
import ../testing/moves { rash, reckless, rest, wild_moves }
import ../testing/run { Run }
import ./descent { Controls }
import ./mill
import ./mills { plans }
import ./recording { controls_at, demos, ticks_a_beat }

// A descent with its sign, kept as the game keeps them.
data Signed { run: Run, sign: Sign }

fn Signed.new(number: Size, moves: Str) -> Signed {
  run = Run(number, "")
  var game = Signed { run, sign: Sign(run.trip, run.place) }
  game.play(moves)
  game
}

fn Signed.tick(edit self, controls: Controls) {
  _ = @run.tick(controls)
  @sign.follow(@run.trip, @run.place)
}

fn Signed.play(edit self, moves: Str) {
  for tick in 0..moves.size * ticks_a_beat { @tick(controls_at(moves, tick)) }
}

fn Signed.hang_until(edit self, milliseconds: Int) {
  while @run.trip.milliseconds() < milliseconds {
    expect @run.trip.outcome() == :underway
    @tick(Controls {})
  }
}

fn Signed.join(edit self) {
  @run.join()
  @sign = Sign(@run.trip, @run.place)
}

fn Signed.shown(self) -> Text {
  if not @sign.is_up(@run.trip) { return "" }
  "{@sign.name(@run.place)}: {@sign.caption(@run.place)}".replace(words.tie, " ")
}

// Plays some moves, and gives each change of the sign with the clock's tenths of a second.
fn Signed.changes(edit self, moves: Str) -> List<(Int, Text)> {
  var found = List<(Int, Text)>()
  for tick in 0..moves.size * ticks_a_beat {
    before = @shown()
    @tick(controls_at(moves, tick))
    if @shown() != before { found.push((@run.trip.milliseconds() / 100, @shown())) }
  }

  found
}

test "each new room has a sign, which replaces the last and stays for exactly 3 s" {
  var game = Signed(0, "")
  expect game.shown() == "Wool loft: Room 1 of 3 · 0.0 s"
  expect game.changes("22222bbb1111aaaaaa555")
    == [(19, "Carding room: Room 2 of 3 · 1.9 s"), (47, "Packing floor: Room 3 of 3 · 4.7 s")]

  game.hang_until(game.sign.raised_ms + 2996)
  expect game.shown() == "Packing floor: Room 3 of 3 · 4.7 s"
  game.tick(Controls {})
  expect game.shown() == "" and game.run.trip.outcome() == :underway
}

test "going back up, and down again, raises no sign" {
  moves = "22222bbb55555555555558888888222222225555"
  rooms = [21, 26, 40].map(beats => {
    run = Run(0, moves[..beats])
    run.place.room_at(run.trip.spindle.position.y)
  })

  expect rooms == [1, 0, 1]
  var game = Signed(0, "")
  expect game.changes(moves) == [(19, "Carding room: Room 2 of 3 · 1.9 s"), (49, "")]
}

test "a snap takes the sign down, and a join puts it up with the clock's new time" {
  var game = Signed(1, "")
  expect game.shown() == "Sorting loft: Room 1 of 4 · 0.0 s"
  expect game.changes(rash) == [(16, "")]
  game.join()
  expect game.shown() == "Sorting loft: Room 1 of 4 · 11.6 s"
}

test "a join under a floor has the sign of the room where the spindle hangs" {
  var game = Signed(0, reckless)
  game.join()
  expect game.shown() == "Carding room: Room 2 of 3 · 14.6 s"
  expect game.changes("5".repeat(20)) == [(176, "")]
}

test "after a join, the rooms below count as not yet reached" {
  var game = Signed(0, "5".repeat(200))
  expect game.changes("bbbbbbbbbb1") == [(494, "Carding room: Room 2 of 3 · 49.4 s"), (504, "")]
  game.join()
  expect game.shown() == "Wool loft: Room 1 of 3 · 60.4 s"
  expect game.changes("5555555555555bbbbbb5")
    == [(634, ""), (650, "Carding room: Room 2 of 3 · 65.0 s")]
}

test "a clean descent announces each room once, and in order" {
  number = each(0..plans.size)
  var game = Signed(number, "")
  signs = [game.shown()] + game.changes(demos[number] + rest).map(it => it.1)
  storeys = plans[number].storeys
  raised = signs.filter(it => not it.is_empty())
  expect raised.size == storeys.size
  for i, storey in storeys {
    expect raised[i].starts_with("{storey.name}: Room {i + 1} of {storeys.size} · ")
  }

  expect game.run.trip.outcome() == :landed and game.shown() == ""
}

// The recordings all take over 3 s in the last room, so this mill has its basket under the hatch.
test "a landing takes the sign down before its 3 s are up" {
  loft = plans[0].storeys[0]
  cellar = mill.Storey { ..loft, name: "Cellar", height: 200.0, tufts: [] }
  place = Mill(mill.Plan { ..plans[0], storeys: [loft, cellar] })
  run = Run.start_in(place)
  var game = Signed { run, sign: Sign(run.trip, place) }
  expect game.changes("2".repeat(20)) == [(21, "Cellar: Room 2 of 2 · 2.1 s"), (36, "")]
  expect game.run.trip.outcome() == :landed
}

// What the sign should say, worked out afresh from the spindle's height at each tick since the
// start or the last join.
fn expected_sign(run: Run, heights: [F64]) -> Text {
  if run.trip.outcome() != :underway { return "" }
  storeys = run.place.plan.storeys
  var number = 0, floor = 0.0, ticks_ago = heights.size - 1
  for i, storey in storeys[..storeys.size - 1] {
    floor += storey.height
    passed = heights.find_where(y => y >= floor) else break
    (number, ticks_ago) = (i + 1, heights.size - 1 - passed)
  }

  if ticks_ago >= 750 { return "" }
  tenths = (run.trip.ticks - ticks_ago) / 25
  "{storeys[number].name}: Room {number + 1} of {storeys.size} · {tenths / 10}.{tenths % 10} s"
}

test "in wild play with joins, the sign agrees with the spindle's history" {
  set_time_limit(2m)
  var rng = random.new(3), joins = 0, deep_signs = 0
  for _ in 0..40 {
    number = rng.below(plans.size)
    var game = Signed(number, "")
    var heights: List<F64> = [game.run.trip.spindle.position.y]
    for move in (wild_moves(number, 6, edit rng) + "bbbbbb7779".repeat(4)).bytes {
      for _ in 0..ticks_a_beat {
        game.tick(recording.controls_for(move))
        heights.push(game.run.trip.spindle.position.y)
      }

      expect game.shown() == expected_sign(game.run, heights)
      if game.sign.room > 1 and game.sign.is_up(game.run.trip) { deep_signs += 1 }
      if game.run.trip.can_join() {
        game.join()
        joins += 1
        heights = [game.run.trip.spindle.position.y]
      }
    }
  }

  expect joins > 20 and deep_signs > 100
}
