// One trip down a mill. It moves in fixed ticks, so the same controls always give the same trip.
import ./climb
import ./escapes { Incident, Watch }
import ./mill { Mill, Tuft }
import ./perch { Perch }
import ./route { Route }
import ./spindle { Spindle }
import ./spinner { Spinner, tick }
import ./vector { Vector, at }
import ./yarn { Yarn }

const push_grams = 11.0
const tuft_reach = 52.0

// It's the spindle's weight that draws out the fleece, so none is let out past this much slack.
const most_slack = 6.0

// Darn has to be held this long for each stretch.
const darning_ms = 200

const most_joins = 3
pub const joining_ms = 10_000

// `push` runs from -1 for left to 1 for right, and `pace` is how fast to let yarn out.
pub data Controls { push: F64 = 0.0, pace: F64 = 0.0, is_darning: Bool = false }

pub type Event =
  | gathered(Tuft)
  | brushed(Vector)
  | kinked
  | darned
  | escaped(Incident)
  | landed
  | snapped

// Why the marked stretch can't be darned.
pub type Hindrance = no_need | low_spin | too_little_fleece

pub type Outcome = underway | landed | snapped

pub type Descent {
  pub readonly yarn: Yarn,
  pub readonly spindle: Spindle,
  pub readonly route: Route,
  pub readonly spinner: Spinner = Spinner(),
  pub readonly watch: Watch = Watch(),
  // The tufts that are still to be gathered.
  pub readonly tufts: List<Tuft>,
  // In grams.
  pub readonly pull: Int = spindle.weight,
  pub readonly ticks: Size = 0,
  // The clock's ticks at the start, or just after the last join.
  ticks_at_start: Size = 0,
  is_in_basket: Bool = false,
  // How long Darn has been held without a break.
  ms_darning: Size = 0,
}
  // Fleece is only ever collected from a tuft, and a tuft only ever goes by being collected.
  claim every method { @all_fleece() == old @all_fleece() }
  // After a break, the gauge shows the pull that did it.
  claim if @yarn.snap is some(snap) { snap.pull == @pull }
  claim not (@is_in_basket and @yarn.snap is not none)
  // An escape's stretch is still in the yarn, unless the escape says that it was unpicked.
  claim every escape in @watch.escapes { escape.is_unpicked or escape.at < @yarn.stretches.size }
  claim if @watch.close_call is some(call) { call.is_unpicked or call.at < @yarn.stretches.size }
  // So is a join's, and it has its knot. A descent has three joins at most, and loses none.
  claim every join in @watch.joins {
    join.is_unpicked or (join.at < @yarn.stretches.size and @yarn.stretches[join.at].is_knotted)
  }
  claim @watch.joins.size <= 3
  claim every method { escapes.keeps_all(old @watch.joins, @watch.joins) }
  claim every method except [join] { @watch.joins.size == old @watch.joins.size }

pub fn Descent.new(place: Mill) -> Descent {
  claim result.all_fleece() == yarn.leader_fleece + place.plan.fleece + fleece_in(place.tufts)

  start = perch.on_leader(place)
  Descent {
    yarn: Yarn(place.plan.fleece),
    spindle: Spindle { position: start.position },
    route: start.route,
    tufts: place.tufts,
  }
}

spec fn fleece_in(tufts: [Tuft]) -> Int { tufts.sum(it => Int(it.fleece)) }

spec fn Descent.all_fleece(self) -> Int { @yarn.collected + fleece_in(@tufts) }

// Whether an escape has the marked stretch and the pull on the gauge, or else is the earlier one.
spec fn Descent.accounts_for(self, escape: Incident, earlier: Incident?) -> Bool {
  (escape.at == @yarn.weakest() and escape.strength == @yarn.strength() and escape.pull == @pull)
    or (earlier is some(call) and escape == Incident { ..call, is_unpicked: escape.is_unpicked })
}

pub fn Descent.outcome(self) -> Outcome {
  if @yarn.snap is not none { :snapped } else if @is_in_basket { :landed } else { :underway }
}

pub fn Descent.milliseconds(self) -> Int { @ticks * spinner.tick_ms }
pub fn Descent.seconds(self) -> F64 { F64(@ticks) * tick }
pub fn Descent.line_length(self) -> F64 { @spinner.line_length(@yarn) }
pub fn Descent.strain_percent(self) -> Int { @pull * 100 / @yarn.strength() }

pub fn Descent.joins_left(self) -> Int { most_joins - @watch.joins.size }
pub fn Descent.can_join(self) -> Bool { @outcome() == :snapped and @joins_left() > 0 }

// Whether no time has passed since the start, or since a join.
pub fn Descent.is_waiting(self) -> Bool { @ticks == @ticks_at_start }

// Mends a snap, and takes the spindle back up to where it can hang still.
pub fn Descent.join(edit self, place: Mill) {
  spec joins = old @outcome() == :snapped and old @watch.joins.size < 3
  claim if not joins { identical(self, old self) }
  claim if joins {
    @outcome() == :underway and @is_waiting() and @milliseconds() == old @milliseconds() + 10_000
  }

  // The spindle is at rest, and its weight isn't even a close call.
  claim if joins {
    @spindle.velocity == Vector {}
      and @spinner.pace == 0.0
      and @spinner.spin == 70.0
      and @pull == 50
  }

  claim if joins { @yarn.strength() >= 60 and @watch.close_call is none }

  // Nothing that was won is lost, and the snap isn't listed as an escape.
  claim identical(@tufts, old @tufts) and @yarn.collected == old @yarn.collected
  claim escapes.keeps_all(old @watch.escapes, @watch.escapes)
  claim @watch.escapes.size == old @watch.escapes.size

  // The join that's listed is the snap that happened, and it's the only stretch that's altered.
  claim if joins and old @yarn.snap is some(snap) {
    yarn.is_joined(old @yarn.stretches, @yarn.stretches, snap.at)
      and @watch.joins.size == old @watch.joins.size + 1
      and @watch.joins.last() == Incident {
        at: snap.at,
        pull: old @pull,
        strength: old @yarn.stretches[snap.at].strength(),
        room: place.room_at(old @spindle.position.y),
        is_unpicked: snap.at >= @yarn.stretches.size,
      }
  }

  if not @can_join() { return }
  room = place.room_at(@spindle.position.y)
  @watch.note_join(Incident { at: @yarn.weakest(), pull: @pull, strength: @yarn.strength(), room })
  chosen = join_at_first(edit @yarn, perch.perches(place, @spindle.position, @route))
    else perch.on_leader(place)
  @watch.note_size(@yarn.stretches.size)
  @spinner = Spinner(held_back: F64(@yarn.length()) - chosen.line_length())
  @spindle = Spindle { position: chosen.position }
  @route = chosen.route
  @pull = spindle.weight
  @ms_darning = 0
  @ticks += joining_ms / spinner.tick_ms
  @ticks_at_start = @ticks
}

// Joins the yarn at the first perch where that can be done. With none, it's joined at the leader.
fn join_at_first(edit line: Yarn, perches: [Perch]) -> Perch? {
  proved require line.snap is not none
  claim line.snap is none and line.collected == old line.collected and line.strength() >= 60
  claim if old line.snap is some(snap) {
    yarn.is_joined(old line.stretches, line.stretches, snap.at)
  }

  for candidate in perches {
    invariant identical(line, old line)

    kept = line.stretches_to_reach(candidate.line_length()) else continue
    if line.join(kept) { return candidate }
  }

  _ = line.join(yarn.leader_size)
  none
}

// The first reason that applies, or none if the marked stretch can be darned.
pub fn Descent.hindrance(self) -> Hindrance? {
  spec worn = @yarn.marked()
  claim (result == :no_need) == (worn.fleece >= 10 and worn.twist >= 40)
  claim (result == :low_spin) == (result != :no_need and @spinner.spin < 40.0)
  claim (result == :too_little_fleece)
    == (result != :no_need and result != :low_spin and worn.fleece + @yarn.unspun < 10)

  marked = @yarn.marked()
  if not marked.needs_darning() { return :no_need }
  if @spinner.spin < spinner.low_spin { return :low_spin }
  if marked.darning_cost() > @yarn.unspun { :too_little_fleece } else { none }
}

pub fn Descent.break_off_darning(edit self) { @ms_darning = 0 }

// Moves on by one tick, and adds what happened to `events`.
pub fn Descent.step(edit self, place: Mill, controls: Controls, edit events: List<Event>) {
  // The yarn breaks exactly when the pull is too much for some stretch of it.
  claim if old @outcome() == :underway {
    (@outcome() == :snapped) == any it in @yarn.stretches { @pull > it.strength() }
  }

  claim if old @outcome() != :underway { identical(self, old self) }

  // Each full 200 ms of an unbroken hold darns the stretch that's marked then, if nothing hinders.
  claim if old @outcome() == :underway {
    @ms_darning == if controls.is_darning { old @ms_darning + 4 } else { 0 }
  }

  spec darns = old @outcome() == :underway
    and controls.is_darning
    and (old @ms_darning + 4) % 200 == 0
    and (old self).hindrance() is none
  claim if darns {
    yarn.is_same_yarn(yarn.with_darn(old @yarn.stretches, (old @yarn).weakest()), @yarn.stretches)
  }

  // Otherwise the yarn that was spun is the yarn that's trusted later. Only climbing takes any
  // away.
  claim if not darns { yarn.is_same_yarn(old @yarn.stretches, @yarn.stretches) }
  claim if @yarn.stretches.size < old @yarn.stretches.size { @spinner.pace < 0.0 }

  // A break is reported once, as it happens.
  claim events.count(it => it is :snapped) - (old events).count(it => it is :snapped)
    == if old @outcome() == :underway and @outcome() == :snapped { 1 } else { 0 }

  // No narrow escape is missed. A close call begins with any narrow pull that the yarn survives,
  // and it's only over once it has been added to the escapes, which a landing does at once.
  claim escapes.keeps_all(old @watch.escapes, @watch.escapes)
  claim if old @outcome() == :underway and @outcome() != :snapped {
    if old @watch.close_call is not none or escapes.is_narrow(@pull, @yarn.strength()) {
      @watch.escapes.size > old @watch.escapes.size
        or (@watch.close_call is not none and @outcome() == :underway)
    }
  }

  claim if @outcome() == :underway and @pull * 100 < @yarn.strength() * 70 {
    @watch.close_call is none
  }

  // However weak the yarn is, a close call doesn't go on while the spindle just hangs there, unless
  // its 50 g are themselves a narrow pull. Otherwise a later break would wipe it from the story.
  claim if @outcome() == :underway and @pull <= 50 and @watch.close_call is not none {
    escapes.is_narrow(@pull, @yarn.strength())
  }

  // None is made up. Whatever the watch takes on is this moment, or the close call that it had.
  claim if @watch.close_call is some(call) { @accounts_for(call, old @watch.close_call) }
  claim every escape in @watch.escapes[old @watch.escapes.size..] {
    @accounts_for(escape, old @watch.close_call)
  }

  if @outcome() != :underway { return }
  @ticks += 1
  if @darn(controls.is_darning) { events.push(:darned) }
  if @spinner.work(edit @yarn, @possible_pace(controls.pace)) { events.push(:kinked) }
  @watch.note_size(@yarn.stretches.size)
  pull = @spindle.pull(@route, @line_length(), @spinner.pace)
  @swing(place, pull, controls.push, edit events)
  @gather(edit events)
  prove events.count(it => it is :snapped) == (old events).count(it => it is :snapped)

  @pull = pull.round().to_int_clamped(0, 99_999)
  @yarn.bear(@pull)
  if @yarn.snap is not none { return events.push(:snapped) }
  @is_in_basket = place.is_in_basket(@spindle.position)
  if @is_in_basket { events.push(:landed) }

  room = place.room_at(@spindle.position.y)
  moment = Incident { at: @yarn.weakest(), pull: @pull, strength: @yarn.strength(), room }
  if @watch.note(moment) is some(escape) { events.push(:escaped(escape)) }

  // Landing takes the weight off the yarn, which ends any close call.
  if @is_in_basket and @watch.end_close_call() is some(escape) { events.push(:escaped(escape)) }
}

// Times a hold of Darn for one tick, and returns whether that darned a stretch.
fn Descent.darn(edit self, is_held: Bool) -> Bool {
  @ms_darning = if is_held { @ms_darning + spinner.tick_ms } else { 0 }
  is_held and @ms_darning % darning_ms == 0 and @hindrance() is none and @yarn.darn()
}

fn Descent.possible_pace(self, wanted: F64) -> F64 {
  // Climb waits exactly when the pull takes up 60% or more of the strength that's over 50 g.
  claim if wanted == spinner.climbing_pace {
    (result == 0.0) == (@pull > 50 and (@pull - 50) * 100 >= (@yarn.strength() - 50) * 60)
  }

  // No strain ever stops the player from letting out yarn, which is how to ease it.
  claim if wanted > 0.0 and @line_length() - @route.length() <= 6.0 { result == wanted }

  if wanted > 0.0 and @line_length() - @route.length() > most_slack { return 0.0 }
  if wanted >= 0.0 { return wanted }
  swing = @spindle.velocity.dot(@route.direction().turned()).abs().to_int_clamped(0, 9999)
  percent = climb.pace_percent(@pull, @yarn.strength(), swing)
  prove if percent > 0 { 1.0 <= F64(percent) <= 100.0 }
  wanted * F64(percent) / 100.0
}

fn Descent.swing(edit self, place: Mill, pull: F64, push: F64, edit events: List<Event>) {
  wind = place.wind_at(@spindle.position.y, @seconds())
  sideways = at(push.clamp(-1.0, 1.0) * push_grams + wind, 0.0)
  @spindle.fly(sideways - @route.direction() * pull, tick)
  contact = @spindle.collide(place.solids, tick)
  @route.follow(@spindle.position, place.pegs)

  if contact.is_dragging { @spinner.drag() }
  if contact.beam is some(point) and contact.brushed_length > 0.1 {
    @spinner.brush(contact.brushed_length)
    events.push(:brushed(point))
  }
}

fn Descent.gather(edit self, edit events: List<Event>) {
  here = @spindle.position
  found = @tufts.find_where(it => (it.position - here).length() < tuft_reach) else return
  tuft = @tufts.remove(found)
  @yarn.gather(tuft.fleece, tuft.dye)
  events.push(:gathered(tuft))
}
