// The board that announces a room, along the top of the mill.
import ./game
import ./stage

pub view Signboard() {
  <div class="signpost" role="status">
    if game.sign.is_up(game.trip) {
      <div id="sign" style.width="{stage.mill_width}px">
        <b>{game.sign.name(game.place)}</b>
        <small>{game.sign.caption(game.place)}</small>
      </div>
    }
  </div>
}
