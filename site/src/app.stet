import widgets/floating
import widgets/tooltips { Tooltips }
import ./controls
import ./game
import ./gauges { Gauges, Progress }
import ./keyboard
import ./menu { Menu }
import ./pads { Pads }
import ./pause { Paused }
import ./result { Result }
import ./rules/advice { advice_for }
import ./signboard { Signboard }
import ./stage { Stage }
import ./tools { Tools }

view Page() {
  <main
    id="game"
    tabindex="-1"
    class="dark"
    class.at-menu={game.phase == :menu}
    on.keydown={keyboard.press(event, :page)}
    on.keyup={controls.release_key(event)}
  >
    <Stage/>
    // A centered tooltip would reach out of its panel, and could cover the mark.
    <Tooltips placement={floating.Placement { align: :start }}/>
    if game.phase == :menu { <Menu/> } else { <Panels/> }
    if game.phase == :paused { <Paused/> }
    if game.phase == :finished { <Result/> }
  </main>
}

view Panels() {
  live advice = advice_for(game.trip, game.place, is_darning: controls.wanted.is_darning)

  <div class="panel left"><Gauges/></div>
  <div class="panel right">
    <Progress/>
    <Tools/>
  </div>
  <Signboard/>
  <p class="advice" role="status">
    if not @advice.is_empty() { <span>{@advice}</span> }
  </p>
  <Pads/>
}
