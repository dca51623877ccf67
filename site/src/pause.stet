// The dialog that's shown while a descent is paused.
import widgets/dialog { Dialog }
import ./game
import ./keyboard

pub view Paused() {
  <Dialog
    class="paused"
    aria-label="Paused"
    on.close={game.resume()}
    on.keydown={keyboard.press(event, :pause)}
  >
    <h2>"Paused"</h2>
    <footer>
      <button class="ghost" on.click={game.show_menu()}>"All mills"</button>
      <button on.click={game.start()}>"Start again"</button>
      <button class="primary" autofocus on.click={game.resume()}>"Carry on"</button>
    </footer>
  </Dialog>
}
