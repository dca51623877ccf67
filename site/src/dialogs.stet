// What's shown over the mill when a descent is paused, or over.
import widgets/dialog { AlertDialog, Dialog }
import ./controls
import ./game
import ./result { SaveButton, Summary }
import ./sound

pub view Paused() {
  <Dialog class="paused" aria-label="Paused" on.close={game.resume()} on.keydown={press_key(event)}>
    <h2>"Paused"</h2>
    <footer>
      <button class="ghost" on.click={game.show_menu()}>"All mills"</button>
      <button on.click={game.start()}>"Start again"</button>
      <button class="primary" autofocus on.click={game.resume()}>"Carry on"</button>
    </footer>
  </Dialog>
}

pub view Result() {
  live has_landed = game.trip.outcome() == :landed

  <AlertDialog
    class="result"
    aria-label="Your skein"
    on.close={if not game.trip.can_join() { game.show_menu() }}
    on.keydown={press_key(event)}
  >
    <Summary/>
    <footer>
      <SaveButton/>
      <button class="ghost" on.click={game.show_menu()}>"All mills"</button>
      if @has_landed and game.has_next_mill {
        <button on.click={game.start()}>"Spin again"</button>
        <button class="primary" autofocus on.click={game.start_next_mill()}>"Next mill"</button>
      } else if game.trip.can_join() {
        <button on.click={game.start()}>"Spin again"</button>
        <button
          class="primary"
          autofocus
          aria-label="Join the yarn"
          aria-describedby="joins-left"
          on.click={game.join()}
        >
          "Join the yarn"<small id="joins-left">"{game.trip.joins_left()} left"</small>
        </button>
      } else {
        <button class="primary" autofocus on.click={game.start()}>"Spin again"</button>
      }
    </footer>
  </AlertDialog>
}

fn press_key(event: KeyEvent) {
  // A key may still be held from the descent, and its repeats mustn't close the dialog.
  if event.repeat and event.key is " " | "Escape" { event.prevent_default() }

  // At a second Escape the browser would shut the result, which would then blink open again.
  if event.key == "Escape" and game.trip.can_join() { event.prevent_default() }
  command = controls.command_for(event) else return
  match command {
    :sound => sound.toggle()
    :restart => game.start()
    :pause => game.resume()
  }
}
