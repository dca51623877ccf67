// Joining snapped yarn in the real mills.
import random
import ../testing/moves { random_presses, rash, reckless, rest, wild_moves }
import ../testing/run { Run, darn }
import ./descent { Controls, Descent }
import ./escapes { Incident }
import ./mills { plans }
import ./perch { perches }
import ./prizes { rosettes_for }
import ./recording { demos }
import ./yarn { leader_size }

fn Run.tufts_gathered(self) -> Int { @place.tufts.size - @trip.tufts.size }

// Whether the spindle hangs at the top of this room.
fn Run.is_atop(self, name: Str) -> Bool {
  y = @trip.spindle.position.y
  room = @place.rooms[@place.room_at(y)]
  room.storey.name == name and 40.0 <= y - room.top <= 100.0
}

fn Run.is_on_leader(self) -> Bool {
  start = Descent(@place)
  @trip.yarn.stretches.size == leader_size
    and @trip.spindle == start.spindle
    and @trip.route == start.route
}

fn Run.hangs_still(edit self, milliseconds: Int) -> Bool {
  before = copy @trip
  @hold(Controls {}, milliseconds)
  @trip.outcome() == :underway
    and @trip.pull == 50
    and (@trip.spindle.position - before.spindle.position).length() < 0.01
    and @trip.watch == before.watch
}

test "a join takes the spindle back to the last floor, and darns and knots the break" {
  var run = Run(0, reckless)
  expect (run.trip.pull, run.mark(), run.clock()) == (146, (72, 34), "4.6 s")
  escapes = copy run.trip.watch.escapes
  run.join()
  expect run.is_atop("Carding room") and 370 <= run.trip.yarn.length() <= 430
  broken = copy run.trip.yarn.stretches[34]
  expect broken.is_knotted and broken.is_darned and broken.strength() == 180
  expect (run.mark(), run.clock(), run.trip.spinner.spin) == ((72, 35), "14.6 s", 70.0)
  expect (run.tufts_gathered(), run.trip.yarn.collected) == (1, 1182)
  expect run.trip.is_waiting() and run.hangs_still(4000) and not run.trip.is_waiting()
  expect escapes.size == 2 and run.trip.watch.escapes == escapes
  expect run.trip.watch.joins == [Incident { at: 34, pull: 146, strength: 72, room: 1 }]

  run.play("8".repeat(6))
  expect run.trip.watch.joins.map(it => it.is_unpicked) == [true]
}

test "sound yarn that snapped is knotted but not darned, and keeps its way through four floors" {
  var run = Run(4, demos[4][..172] + "666664444446666")
  expect (run.trip.pull, run.mark(), run.clock()) == (183, (180, 13), "44.6 s")
  before = copy run.trip
  run.join()
  expect run.is_atop("Great hall") and 2170 <= run.trip.yarn.length() <= 2230
  expect (run.mark(), run.clock(), run.tufts_gathered()) == ((180, 13), "54.6 s", 7)
  expect run.trip.yarn.marked().is_knotted and run.darns() == 0

  // The yarn hasn't moved at all above its last corner, which is the Dye house's post.
  for distance in 0..2100 by 10 {
    point = before.route.point_at(F64(distance))
    if point.y < 1750.0 { expect run.trip.route.point_at(F64(distance)) == point }
  }

  expect run.hangs_still(60_000)
}

test "a join goes back further if a stretch under 60 g would remain" {
  var run = Run(0, "5".repeat(200) + "bbbbbbbbbb1")
  expect (run.trip.outcome(), run.trip.pull, run.mark()) == (:snapped, 60, (59, 34))
  run.join()
  expect run.is_on_leader() and run.trip.yarn.strength() == 198 and run.clock() == "60.4 s"
  expect (run.trip.yarn.unspun, run.trip.yarn.collected) == (1050, 1182)
  expect run.trip.watch.escapes.map(it => it.is_unpicked) == [true]
  expect run.trip.watch.joins
    == [Incident { at: 34, pull: 60, strength: 59, room: 1, is_unpicked: true }]
}

test "from the Counting house, that can be just one floor further" {
  var run = Run(3, demos[3][..55] + "5".repeat(180) + "4444444aaaaaaabbbbbbbccc")
  expect run.trip.can_join() and run.trip.spindle.position.y > run.place.rooms[3].top + 100.0
  run.join()
  expect run.is_atop("Stair tower") and run.trip.yarn.strength() >= 60 and run.hangs_still(4000)
}

test "with no floor passed, a join goes back to the leader, and there are only three" {
  var run = Run(1, rash)
  expect (run.trip.pull, run.trip.yarn.strength(), run.clock()) == (121, 108, "1.6 s")
  run.join()
  expect run.is_on_leader() and run.clock() == "11.6 s"
  expect (run.trip.yarn.unspun, run.trip.yarn.collected) == (950, 1082)
  for left in [2, 1] {
    run.play(rash)
    expect run.trip.can_join() and run.trip.joins_left() == left
    run.join()
  }

  run.play(rash)
  broken = copy run.trip
  expect broken.outcome() == :snapped and not broken.can_join()
  run.join()
  expect run.trip == broken and broken.watch.joins.size == 3
}

test "rosettes go by the clock with its 10 s for each join, and are otherwise won as usual" {
  (joins, is_under_par) = each((1, true), (2, false))
  var run = Run(1, "")
  for _ in 0..joins {
    run.play(rash)
    run.join()
  }

  run.play(demos[1] + rest)
  won = rosettes_for(run.trip, run.place.plan)
  expect won.has(:every_tuft) and won.has(:no_kinks) and won.has(:under_par) == is_under_par
}

// Whether a join at this length would leave a stretch under 60 g, other than the one that snapped.
fn would_be_weak(broken: Descent, centimeters: F64) -> Bool {
  var reached = 0
  for at, it in broken.yarn.stretches {
    if F64(reached) >= centimeters { return false }
    if it.strength() < 60 and at != broken.yarn.weakest() { return true }
    reached += it.length()
  }

  false
}

test "after any snap, a join goes back no further than it must, and hanging breaks nothing" {
  set_time_limit(5m)
  var rng = random.new(1), at_floor = 0, at_leader = 0
  for _ in 0..60 {
    number = rng.below(plans.size)
    var run = Run(number, wild_moves(number, 6, edit rng))
    for _ in 0..12 {
      if run.trip.outcome() == :underway {
        // A long wait runs the spin down, and then a hurry makes the weakest yarn.
        if rng.below(4) == 0 { run.hold(Controls {}, 50_000) }
        if rng.below(4) == 0 { run.hold(darn, 700) }
        run.play(random_presses(1, edit rng, among: "abc", fewest_beats: 3, most_beats: 12))
        run.play(["444446666644444", "7779", "9997"][rng.below(3)])
      }

      if not run.trip.can_join() { continue }
      broken = copy run.trip
      all = perches(run.place, broken.spindle.position, broken.route)
      run.join()
      if all.find_where(it => not would_be_weak(broken, it.line_length())) is some(i) {
        expect run.trip.spindle.position == all[i].position
        expect 0.0 <= F64(run.trip.yarn.length()) - run.trip.line_length() < 10.0
        at_floor += 1
        var idle = copy run
        expect idle.hangs_still(5000)
      } else {
        expect run.is_on_leader()
        at_leader += 1
      }
    }
  }

  expect at_floor > 50 and at_leader > 10
}
