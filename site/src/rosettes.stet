// A mill's rosettes by name, and which of them are won.
import icons { Icon }
import ./rules/mill { Plan }
import ./rules/prizes { Rosette }

pub view Rosettes(plan: Plan, won: List<Rosette>) {
  <ul id="rosettes" aria-label="Rosettes">
    for rosette in Rosette.all {
      <li class.won={won.has(rosette)}>
        <Icon name={if won.has(rosette) { icons.award } else { icons.x }}/>
        <span class="sr-only">
          if won.has(rosette) { "Won: " } else { "Not won: " }
        </span>
        {rosette.label(plan)}
      </li>
    }
  </ul>
}
