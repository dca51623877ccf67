// The figures that are shown during a descent.
import ./game
import ./rules/escapes { narrow_percent }
import ./rules/spinner { high_spin, low_spin }
import ./words

// The pull's bar ends at this many grams, which is a little more than the leader can hold.
const pull_scale = 220

table Spin | label: Str {
  low      | "too low"
  good     | "good"
  high     | "kinking"
}

pub view Gauges() {
  <section class="gauges" aria-label="The yarn">
    <Pull/>
    <SpinGauge/>
    <Fleece/>
  </section>
}

view Pull() {
  live pull = game.trip.pull
  live strength = game.trip.yarn.strength()

  <div class="gauge" id="pull" class.alarm={game.trip.strain_percent() >= narrow_percent}>
    <h2>"Pull"</h2>
    <b>{words.grams(@pull)}</b>
    <div class="bar">
      <div class="fill" style.width="{min(@pull, pull_scale) * 100 / pull_scale}%"></div>
      <div class="beyond" style.left="{@strength * 100 / pull_scale}%"></div>
    </div>
    <small>"Weakest holds {words.grams(@strength)}"</small>
  </div>
}

view SpinGauge() {
  live spin = game.trip.spinner.spin
  live percent = @spin.to_int_clamped(0, 100)
  live state: Spin = if @spin < low_spin { :low } else if @spin < high_spin { :good } else { :high }

  <div class="gauge" id="spin" class.alarm={@state != :good}>
    <h2>"Spin"</h2>
    <b>"{@percent}"</b>
    <div class="bar">
      <div class="fill" style.width="{@percent}%"></div>
      <div class="notch" style.left="{low_spin}%"></div>
      <div class="notch" style.left="{high_spin}%"></div>
    </div>
    <small>"Twist is {@state.label}"</small>
  </div>
}

view Fleece() {
  live unspun = game.trip.yarn.unspun
  live collected = game.trip.yarn.collected

  <div class="gauge" id="fleece" class.alarm={@unspun < 100}>
    <h2>"Fleece"</h2>
    <b>"{@unspun}"</b>
    <div class="bar"><div class="fill" style.width="{@unspun * 100 / @collected}%"></div></div>
    <small>"{game.trip.yarn.spun()} of {@collected} spun"</small>
  </div>
}

pub view Progress() {
  live all_tufts = game.place.tufts.size

  <dl class="progress">
    <div><dt>"Time"</dt><dd id="time">{words.seconds(game.trip.milliseconds())}</dd></div>
    <div><dt>"Par"</dt><dd>"{game.place.plan.par_seconds} s"</dd></div>
    <div><dt>"Yarn"</dt><dd id="length">{words.meters(game.trip.yarn.length())}</dd></div>
    <div>
      <dt>"Tufts"</dt><dd id="tufts">"{@all_tufts - game.trip.tufts.size} of {@all_tufts}"</dd>
    </div>
  </dl>
}
