// What's shown over the mill when a descent is paused, or over.
import widgets/dialog { AlertDialog, Dialog }
import ./game
import ./keyboard
import ./result { SaveButton, Summary }

pub view Paused() {
  <Dialog
    class="paused"
    aria-label="Paused"
    on.close={game.resume()}
    on.keydown={keyboard.press(event, :pause)}
  >
    <h2>"Paused"</h2>
    <footer>
      <button class="ghost" on.click={game.show_menu()}>"All mills"</button>
      <button on.click={game.start()}>"Start again"</button>
      <button class="primary" autofocus on.click={game.resume()}>"Carry on"</button>
    </footer>
  </Dialog>
}

pub view Result() {
  live has_landed = game.trip.outcome() == :landed

  <AlertDialog
    class="result"
    aria-label="Your skein"
    on.close={keyboard.dismiss_result()}
    on.keydown={keyboard.press(event, :result)}
  >
    <Summary/>
    <footer>
      <SaveButton/>
      <button class="ghost" on.click={game.show_menu()}>"All mills"</button>
      if @has_landed and game.has_next_mill {
        <button on.click={game.start()}>"Spin again"</button>
        <button class="primary" autofocus on.click={game.start_next_mill()}>"Next mill"</button>
      } else if game.trip.can_join() {
        <button on.click={game.start()}>"Spin again"</button>
        <button
          class="primary"
          autofocus
          aria-label="Join the yarn"
          aria-describedby="joins-left"
          on.click={game.join()}
        >
          "Join the yarn"<small id="joins-left">"{game.trip.joins_left()} left"</small>
        </button>
      } else {
        <button class="primary" autofocus on.click={game.start()}>"Spin again"</button>
      }
    </footer>
  </AlertDialog>
}
