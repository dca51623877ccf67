// Sound, Restart and Pause, which have to work while the other thumb holds a control.
import browser
import icons { Icon }
import ./game
import ./rules/vector { Vector, at }
import ./sound

const double_tap_time = 500ms

// In pixels.
const double_tap_reach = 30.0

pub view Tools() {
  <div class="tools" on.mount={window.on_touchend(event => stop_click(event))}>
    <Tool label="Sound" shortcut="M" is_pressed={sound.is_on} on.press={sound.toggle()}>
      <Icon name={if sound.is_on { icons.volume_2 } else { icons.volume_x }}/>
    </Tool>
    <Tool label="Restart" shortcut="R" on.press={game.start()}>
      <Icon name={icons.rotate_ccw}/>
    </Tool>
    <Tool label="Pause" shortcut="P" on.press={game.pause()}><Icon name={icons.pause}/></Tool>
  </div>
}

fn is_on_button(event: PointerEvent) -> Bool {
  0.0 <= event.x <= event.width and 0.0 <= event.y <= event.height
}

// Where a finger has just lifted from a tool.
var lifted: Vector? = none

action note_lift(event: PointerEvent) {
  restart if running

  @lifted = at(event.client_x, event.client_y)
  await sleep(double_tap_time)
  @lifted = none
}

// The tool has dealt with that finger, so the browser mustn't make a click of it too. Nor may it of
// a double tap's second half, since the pause can put "All mills" under the finger.
fn stop_click(event: TouchEvent) {
  place = @lifted else return
  for touch in event.changed_touches {
    if (at(touch.client_x, touch.client_y) - place).length() < double_tap_reach {
      event.prevent_default()
    }
  }
}

// A browser sends no click while two fingers are down, so a tool follows a finger by itself.
view Tool(label: Str, shortcut: Str, is_pressed: Bool? = none, on.press, children: view()) {
  var finger: Int? = none
  var has_slid_off = false

  // A browser also gives a button a finger that just missed it, and that's left to its click.
  fn put_down(event: PointerEvent) {
    @finger = if event.touch and is_on_button(event) { event.id } else { none }
    @has_slid_off = false
  }

  fn follow(event: PointerEvent) {
    if @finger == event.id and not is_on_button(event) { @has_slid_off = true }
  }

  fn lift(event: PointerEvent) {
    if @finger != event.id { return }
    note_lift(event)
    if is_on_button(event) and not @has_slid_off { on.press() }
  }

  // The button follows a mouse too, and so hears its click even if it's let go somewhere else.
  fn click(event: PointerEvent) {
    is_from_key = event.click_count == 0
    if is_from_key or event.touch or is_on_button(event) { on.press() }
  }

  <button
    class="ghost icon"
    aria-label={label}
    aria-pressed={is_pressed}
    data-tip={label}
    data-tip-keys={shortcut}
    on.click={click(event)}
    on.pointerdown={put_down(event)}
    on.pointermove={follow(event)}
    on.pointerup={lift(event)}
    // Only Tab gives a tool the focus. If a click did, a later Enter would work it again.
    on.mousedown.prevent={}
  >
    children()
  </button>
}
