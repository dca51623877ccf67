import ./controls
import ./gauges { Gauges, Progress }
import ./stage { Stage }

view Page() {
  <main class="dark" on.keydown={controls.press_key(event)} on.keyup={controls.release_key(event)}>
    <Stage/>
    <div class="panel left"><Gauges/></div>
    <div class="panel right"><Progress/></div>
  </main>
}
