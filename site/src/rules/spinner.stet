// Turns time and spin into yarn: letting it out, climbing back up it, and twisting it.
import ./stretch { Twist, even_fleece, fleece_fed_in, firm_twist, kink_twist }
import ./yarn { Yarn }

pub const tick_ms = 4
pub const tick = F64(tick_ms) / 1000.0

// A pace is how fast the line grows, in centimeters a second.
pub const steady_pace = 100.0
pub const fastest_pace = 240.0
pub const climbing_pace = -130.0

// Spin runs from 0 to 100. A new stretch gets that much twist, and waiting can add as much again.
pub const low_spin = F64(firm_twist)
pub const high_spin = F64(kink_twist) / 2.0
const starting_spin = 70.0

// The air takes a share of the spin, so a player who stops to think loses less and less.
const share_lost_a_second = 0.014
const spin_lost_dragging = 35.0
const spin_lost_a_stretch = 0.3
const spin_lost_a_kink = 3.0

// Each centimeter of beam that's brushed restores this share of the missing spin.
const brush_gain = 0.005

// This is gentle enough for the thinnest yarn to bear a stop, if the spindle isn't swinging.
const braking = 350.0

// With less fleece than this, the line slows in time to stop where the yarn will end. It plans on
// half the braking, since a slub can bring that end a stretch nearer.
const low_fleece = 150
const planned_braking = braking / 2.0

const twist_every_ms = 100

pub type Spinner {
  pub readonly spin: F64 = starting_spin,
  pub readonly pace: F64 = 0.0,
  // The part of the newest stretch that's still to be let out, in centimeters.
  held_back: F64 = 0.0,
  // Some fleece has fed in before the start, or the very first stretch would count as hurried.
  ms_since_draft: Size = 100,
  ms_since_twist: Size = 0,
}

pub fn Spinner.new(held_back: F64 = 0.0) -> Spinner { Spinner { held_back } }

pub fn Spinner.line_length(self, line: Yarn) -> F64 { F64(line.length()) - @held_back }

pub fn Spinner.brush(edit self, centimeters: F64) {
  @spin += (100.0 - @spin) * min(1.0, centimeters * brush_gain)
}

pub fn Spinner.drag(edit self) { @slow_by(spin_lost_dragging * tick) }

// Works the yarn for one tick, and returns whether that made a kink.
pub fn Spinner.work(edit self, edit line: Yarn, wanted_pace: F64) -> Bool {
  claim line.collected == old line.collected and line.snap == old line.snap
  claim yarn.is_same_yarn(old line.stretches, line.stretches)
  claim if line.stretches.size < old line.stretches.size { @pace < 0.0 }

  @ms_since_draft += tick_ms
  @slow_by(@spin * share_lost_a_second * tick)
  @ease_toward(min(wanted_pace.clamp(climbing_pace, fastest_pace), @top_pace(line)))
  @held_back -= @pace * tick
  if @pace > 0.0 { @let_out(edit line) }
  if @pace < 0.0 { @climb(edit line) }
  @twist(edit line)
}

fn Spinner.top_pace(self, line: Yarn) -> F64 {
  claim if line.unspun >= 150 { result == fastest_pace }

  if line.unspun >= low_fleece { return fastest_pace }
  still_to_spin = F64(line.unspun / even_fleece * stretch.full_length)
  room = max(0.0, still_to_spin + @held_back - @pace * tick)
  (2.0 * planned_braking * room).sqrt()
}

// Past a steady pace the speed builds slowly, so a short hurry thins the yarn less than a long one.
fn Spinner.ease_toward(edit self, wanted: F64) {
  speeding_up = if @pace < steady_pace { 600.0 } else { 90.0 }
  @pace += (wanted - @pace).clamp(-braking * tick, speeding_up * tick)
}

fn Spinner.let_out(edit self, edit line: Yarn) {
  if @held_back >= 0.0 { return }
  if line.draft(fleece_fed_in(@ms_since_draft), twist_from(@spin)) {
    @held_back += F64(stretch.full_length)
    @ms_since_draft = 0
    @slow_by(spin_lost_a_stretch)
  } else {
    @halt()
  }
}

fn Spinner.climb(edit self, edit line: Yarn) {
  if line.stretches.size == yarn.leader_size { return @halt() }
  newest = F64(line.stretches[line.stretches.size - 1].length())
  if @held_back >= newest and line.unpick() is not none { @held_back -= newest }
}

fn Spinner.halt(edit self) {
  @held_back += @pace * tick
  @pace = 0.0
}

fn Spinner.twist(edit self, edit line: Yarn) -> Bool {
  @ms_since_twist += tick_ms
  if @ms_since_twist < twist_every_ms { return false }
  @ms_since_twist = 0
  has_kinked = line.wind_up(twist_from(@spin / 5.0), twist_from(@spin * 2.0))
  if has_kinked { @slow_by(spin_lost_a_kink) }
  has_kinked
}

fn Spinner.slow_by(edit self, amount: F64) { @spin = max(0.0, @spin - amount) }

fn twist_from(spin: F64) -> Twist { spin.to_int_clamped(0, 200) }
