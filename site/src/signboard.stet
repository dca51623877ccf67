// The board that announces a room, along the top of the mill.
import ./draw/camera { sign_depth }
import ./game
import ./stage

pub view Signboard() {
  <div class="signpost" role="status">
    if game.has_sign {
      <div id="sign" style.width="{stage.mill_width}px" style.height="{sign_depth}px">
        <b>{game.sign.name(game.place)}</b>
        <small>{game.sign.caption(game.place)}</small>
      </div>
    }
  </div>
}
