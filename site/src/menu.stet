// The first screen, where a mill is chosen.
import icons { Icon }
import ./game
import ./records
import ./rosettes { Rosettes }
import ./rules/mill { Plan }
import ./rules/mills { plans }
import ./rules/prizes { Rosette }
import ./words

pub view Menu() {
  <section class="menu">
    <hgroup>
      <h1>"Hanging by " <em>"Fresh Yarn"</em></h1>
      <p>
        "Lower a spindle through the mill on yarn that you spin as you fall. Then trust that yarn on the big swings."
      </p>
    </hgroup>
    <div class="mills" role="group" aria-label="Mills">
      for number, plan in plans key number {
        <button
          class="plain"
          aria-label={plan.name}
          aria-pressed={number == game.mill_number}
          on.click={game.choose(number)}
        >
          <b>{plan.name}</b>
          <small>{plan.about}</small>
          <Record plan={plan}/>
        </button>
      }
    </div>
    <Rosettes plan={game.place.plan} won={records.best_in(game.place.plan)?.rosettes else []}/>
    <button class="primary" id="play" autofocus on.click={game.start()}>
      <Icon name={icons.play}/>"Play {game.place.plan.name}"
    </button>
    <ul>
      <li>
        <i class="thin"></i>
        "Hurried yarn is thin. It breaks at the red mark, if the pull is too much."
      </li>
      <li>
        <i class="beam"></i>
        "Brush golden beams for spin. Too little leaves the yarn loose, and too much kinks it."
      </li>
      <li><i class="tuft"></i>"Gather tufts for more fleece, and land in the basket."</li>
      <li><i class="darn"></i>"Hold Darn (E) to mend the marked stretch."</li>
      <li><i class="join"></i>"Join snapped yarn up to three times, at 10{words.tie}s each."</li>
    </ul>
  </section>
}

view Record(plan: Plan) {
  live best = records.best_in(plan)

  <span class="record">
    <span>
      for rosette in Rosette.all {
        is_won = @best?.rosettes.has(rosette) else false
        <span class="rosette" class.won={is_won} data-tip={rosette.label(plan)}>
          <Icon name={icons.award}/>
        </span>
      }
    </span>
    if @best is some(best) {
      <span class="best">{words.seconds(best.milliseconds)}</span>
    }
  </span>
}
