// The buttons for a finger or a mouse. They also show which key does what, and light up with it.
import icons { Icon }
import ./controls { Control }

pub view Pads() {
  <div class="pads">
    <div class="swing">
      <Pad control={:left} label="Swing left" shortcut="←"><Icon name={icons.arrow_left}/></Pad>
      <Pad control={:right} label="Swing right" shortcut="→"><Icon name={icons.arrow_right}/></Pad>
    </div>
    <div class="pace">
      <Pad control={:climb} label="Climb" shortcut="↑"><Icon name={icons.arrow_up}/></Pad>
      <Pad control={:let_out} label="Let out" shortcut="↓"><Icon name={icons.arrow_down}/></Pad>
      <Pad control={:hurry} label="Hurry" shortcut="Space"><Icon name={icons.chevrons_down}/></Pad>
      <Pad control={:darn} label="Darn" shortcut="E"><Icon name={icons.hash}/></Pad>
    </div>
  </div>
}

// The empty pointermove makes the button follow its pointer, so it hears a release anywhere.
view Pad(control: Control, label: Str, shortcut: Str, children: view()) {
  <button
    class="plain"
    tabindex="-1"
    aria-label={label}
    aria-pressed={controls.is_held(control)}
    on.pointerdown={controls.press_button(event, control)}
    on.pointermove={}
    on.pointerup={controls.release_button(event)}
    on.pointercancel={controls.release_button(event)}
    on.contextmenu.prevent={}
  >
    children()
    <span>{label}</span>
    <kbd>{shortcut}</kbd>
  </button>
}
