import icons { Icon }
import widgets/floating
import widgets/tooltips { Tooltips }
import ./controls
import ./dialogs { Paused, Result }
import ./game
import ./gauges { Gauges, Progress }
import ./menu { Menu }
import ./pads { Pads }
import ./rules/advice { advice_for }
import ./signboard { Signboard }
import ./sound
import ./stage { Stage }

view Page() {
  <main
    id="game"
    tabindex="-1"
    class="dark"
    class.at-menu={game.phase == :menu}
    on.keydown={press_key(event)}
    on.keyup={controls.release_key(event)}
  >
    <Stage/>
    // A centered tooltip would reach out of its panel, and could cover the mark.
    <Tooltips placement={floating.Placement { align: :start }}/>
    if game.phase == :menu { <Menu/> } else { <Panels/> }
    if game.phase == :paused { <Paused/> }
    if game.phase == :finished { <Result/> }
  </main>
}

view Panels() {
  live advice = advice_for(game.trip, game.place, is_darning: controls.wanted.is_darning)

  <div class="panel left"><Gauges/></div>
  <div class="panel right">
    <Progress/>
    // Only Tab gives a tool the focus. If a click did, a later Enter would work it again.
    <div class="tools" on.mousedown.prevent={}>
      <button
        class="ghost icon"
        aria-label="Sound"
        aria-pressed={sound.is_on}
        data-tip="Sound"
        data-tip-keys="M"
        on.click={sound.toggle()}
      >
        <Icon name={if sound.is_on { icons.volume_2 } else { icons.volume_x }}/>
      </button>
      <button
        class="ghost icon"
        aria-label="Restart"
        data-tip="Restart"
        data-tip-keys="R"
        on.click={game.start()}
      >
        <Icon name={icons.rotate_ccw}/>
      </button>
      <button
        class="ghost icon"
        aria-label="Pause"
        data-tip="Pause"
        data-tip-keys="P"
        on.click={game.pause()}
      >
        <Icon name={icons.pause}/>
      </button>
    </div>
  </div>
  <Signboard/>
  <p class="advice" role="status">
    if not @advice.is_empty() { <span>{@advice}</span> }
  </p>
  <Pads/>
}

fn press_key(event: KeyEvent) {
  if game.phase == :menu or event.ctrl or event.meta or event.alt { return }
  controls.press_key(event, game.has_just_joined)
  command = controls.command_for(event) else return
  match command {
    :sound => sound.toggle()
    :restart => game.start()
    :pause => {
      // Otherwise the same Escape would close the dialog that it opens.
      event.prevent_default()
      game.pause()
    }
  }
}
