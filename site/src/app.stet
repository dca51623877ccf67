import ./controls
import ./game
import ./stage { Stage }

view Page() {
  <main on.keydown={controls.press_key(event)} on.keyup={controls.release_key(event)}>
    <Stage/>
    <p id="length">"{(F64(game.trip.yarn.length()) / 100.0).to_fixed(1)} m"</p>
  </main>
}
