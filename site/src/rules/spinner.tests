import ./stretch { Stretch }

data Bench { hands: Spinner = Spinner(), line: Yarn = Yarn(1000) }

fn Bench.work(edit self, pace: F64, milliseconds: Int) {
  for _ in 0..milliseconds / tick_ms { _ = @hands.work(edit @line, pace) }
}

fn Bench.made(self) -> [Stretch] { @line.stretches[yarn.leader_size..] }
fn Bench.length(self) -> F64 { @hands.line_length(@line) }

test "a steady pace makes a meter of even yarn each second" {
  var bench = Bench {}
  bench.work(steady_pace, 3000)
  expect bench.length().is_near(120.0 + 300.0 - 8.3, 1.0)
  expect bench.made().all(it => it.strength() >= 180 and not it.is_slub() and not it.is_kinked())
}

test "the longer the hurry, the thinner the yarn" {
  var bench = Bench {}
  bench.work(fastest_pace, 600)

  // The pace has reached 139, so a stretch takes 72 ms.
  expect bench.line.strength() == 7 * 18
  bench.work(fastest_pace, 1400)
  expect bench.line.strength() == 4 * 18
}

test "a pause leaves one slub" {
  var bench = Bench {}
  bench.work(steady_pace, 1000)
  bench.work(0.0, 1000)
  bench.work(steady_pace, 1000)
  expect bench.made().count(it => it.is_slub()) == 1
}

test "waiting makes kinks only while the spin is high, and each takes up seven centimeters" {
  var bench = Bench {}
  bench.work(steady_pace, 2000)
  bench.work(0.0, 3000)
  expect not bench.made().any(it => it.is_kinked())

  before = bench.length()
  bench.hands.brush(200.0)
  bench.work(0.0, 10_000)
  kinks = bench.made().count(it => it.is_kinked())
  expect kinks >= 5 and bench.length().is_near(before - 7.0 * F64(kinks), 0.001)
  expect bench.hands.spin < high_spin
}

test "yarn that's made with no spin is loose" {
  var bench = Bench {}
  for _ in 0..600 { bench.hands.drag() }
  bench.work(steady_pace, 1000)
  expect bench.hands.spin == 0.0 and bench.line.strength() == 81
}

test "waiting with little spin firms every loose stretch near the spindle, as far as it can" {
  var bench = Bench {}
  for _ in 0..385 { bench.hands.drag() }
  bench.work(steady_pace, 500)
  expect bench.made().any(it => it.twist < 16)

  // The spin is about 14, which is enough for twice that much twist.
  bench.work(0.0, 6000)
  expect bench.made().size == 6 and bench.made().all(it => it.twist >= 26)
}

test "the line stops growing when the fleece runs out" {
  var bench = Bench { line: Yarn(55) }
  bench.work(steady_pace, 3000)
  expect bench.length().is_near(170.0, 0.5) and bench.line.unspun < 10
}

test "climbing turns the yarn back into fleece, as far as the leader" {
  var bench = Bench {}
  bench.work(fastest_pace, 2000)
  bench.work(climbing_pace, 6000)
  expect bench.line.unspun == 1000 and bench.length().is_near(120.0, 1.0)
}

type Supply = u16 where it <= 400
type Key = hang | let_out | hurry | climb
type Press { key: Key, ticks: Int where 1 <= it <= 300 }

table pace_for(key: Key) -> F64 {
  :hang    => 0.0
  :let_out => steady_pace
  :hurry   => fastest_pace
  :climb   => climbing_pace
}

// Works for one tick, and checks it against letting go, and against having fleece to spare.
fn Bench.work_and_compare(edit self, pace: F64) {
  before = copy self
  var let_go = copy self, well_stocked = copy self
  well_stocked.line.gather(1000, @line.dye)
  let_go.line.gather(1000, @line.dye)
  well_stocked.work(pace, tick_ms)
  let_go.work(0.0, tick_ms)
  @work(pace, tick_ms)

  if pace > 0.0 and before.hands.pace > 0.0 {
    expect @hands.pace >= let_go.hands.pace
    expect @hands.pace > 0.0 or @line.unspun < 10
  }

  if before.line.unspun >= 150 {
    expect @hands == well_stocked.hands and @line.stretches == well_stocked.line.stretches
  }
}

test "however the fleece runs out, the line never slows faster than it would on letting go" (
  supply: Supply,
  presses: [Press; 4],
  is_hurried: Bool,
) {
  var bench = Bench { line: Yarn(supply) }
  for press in presses {
    for _ in 0..press.ticks { bench.work_and_compare(pace_for(press.key)) }
  }

  for _ in 0..1500 {
    bench.work_and_compare(if is_hurried { fastest_pace } else { steady_pace })
  }

  expect bench.hands.pace == 0.0 and bench.line.unspun < 10
}

// A slub can take two stretches' worth of fleece, so the end comes sooner than it seemed.
test "the line slows no faster than on letting go, even with a slub among the last stretches" {
  for supply in 30..60 {
    for ticks in 1..60 {
      var bench = Bench { line: Yarn(u16(supply)) }
      bench.work(steady_pace, ticks * tick_ms)
      bench.work(0.0, 1200)
      for _ in 0..300 { bench.work_and_compare(steady_pace) }
      expect bench.line.unspun < 10 and not bench.made().any(it => it.is_thin())
    }
  }
}

test "a tuft that's gathered as the line slows or stops lets the held key carry on" {
  pace = each(steady_pace, fastest_pace)
  var bench = Bench { line: Yarn(200) }
  while bench.line.has_fleece() { bench.work(pace, tick_ms) }
  bench.work(pace, each(0, 100, 1000))
  bench.line.gather(1000, :woad)
  bench.work(pace, 2000)
  expect bench.hands.pace == pace
}
