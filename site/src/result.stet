// The dialog at the end of a descent: the skein that it made, its figures, and the ways on.
import browser
import icons { Icon }
import widgets/dialog { AlertDialog }
import ./draw/hank { Hank }
import ./game
import ./keyboard
import ./rosettes { Rosettes }
import ./rules/prizes { rosettes_for }
import ./rules/skein { Skein, Tag }
import ./rules/verdict { verdict_on }
import ./words

// The canvas has this many pixels for each unit of the picture.
const sharpness = 2.0
const winding_ms = 1100.0

pub view Result() {
  <AlertDialog
    class="result"
    aria-label="Your skein"
    on.close={keyboard.dismiss_result()}
    on.keydown={keyboard.press(event, :result)}
  >
    <Summary/>
    <Buttons/>
  </AlertDialog>
}

view Buttons() {
  live can_move_on = game.trip.outcome() == :landed and game.has_next_mill
  live is_dead_end = not @can_move_on and not game.trip.can_join()

  <footer>
    <button class="ghost" on.click={await save_picture()}>
      <Icon name={icons.download}/>"Save picture"
    </button>
    <button class="ghost" on.click={game.show_menu()}>"All mills"</button>
    <button class.primary={@is_dead_end} autofocus={@is_dead_end} on.click={game.start()}>
      "Spin again"
    </button>
    if @can_move_on {
      <button class="primary" autofocus on.click={game.start_next_mill()}>"Next mill"</button>
    } else if game.trip.can_join() {
      <button
        class="primary"
        autofocus
        aria-label="Join the yarn"
        aria-describedby="joins-left"
        on.click={game.join()}
      >
        "Join the yarn"<small id="joins-left">"{game.trip.joins_left()} left"</small>
      </button>
    }
  </footer>
}

view Summary() {
  live made = Skein(game.trip)

  <div class="heading">
    if @made.is_broken {
      <h2>"Snapped!"</h2>
    } else {
      <h2>"Safe in the basket"</h2>
      <Rosettes plan={game.place.plan} won={rosettes_for(game.trip, game.place.plan)}/>
    }
  </div>
  <p id="verdict">{verdict_on(game.trip)}</p>
  <figure>
    <canvas
      id="skein"
      width={(hank.width * sharpness).to_int_clamped(1, 9999)}
      height={(hank.height * sharpness).to_int_clamped(1, 9999)}
      role="img"
      aria-label="The skein"
      on.mount={await wind_on(element)}
    ></canvas>
  </figure>
  <dl id="figures">
    <div><dt>"Slubs"</dt><dd>"{@made.slubs()}"</dd></div>
    <div><dt>"Kinks"</dt><dd>"{@made.kinks()}"</dd></div>
    <div><dt>"Thin yarn"</dt><dd>{words.meters(@made.thin_length())}</dd></div>
    <div><dt>"Narrow escapes"</dt><dd>"{@made.tags_of(:escape).size}"</dd></div>
    <div>
      <dt>"Fleece spun"</dt><dd>"{game.trip.yarn.spun()} of {game.trip.yarn.collected}"</dd>
    </div>
    <div><dt>"Darns"</dt><dd>"{@made.darns()}"</dd></div>
    <div><dt>"Joins"</dt><dd>"{@made.tags_of(:join).size}"</dd></div>
  </dl>
  <Stories id="escapes" aria-label="Narrow escapes" tags={@made.tags_of(:escape)}/>
  <Stories id="joins" aria-label="Joins" tags={@made.tags_of(:join)}/>
}

view Stories(tags: List<Tag>, ...ol) {
  if not tags.is_empty() {
    <ol ...>
      for tag in tags key tag.number { <li><b>{tag.label()}</b><span>{story(tag)}</span></li> }
    </ol>
  }
}

fn story(tag: Tag) -> Text {
  incident = tag.incident
  (pull, strength) = (words.grams(incident.pull), words.grams(incident.strength))
  what = match tag.kind {
    :escape => "{pull} on {strength}"
    :join => "joined after {pull} broke {strength}"
  }

  unpicked = if incident.is_unpicked { ", since unpicked" } else { "" }
  "{game.place.rooms[incident.room].storey.name}: {what}{unpicked}"
}

fn wind_on(canvas: HTMLCanvasElement) {
  laid = Hank(Skein(game.trip))
  if Window.matches_media("(prefers-reduced-motion: reduce)") { return paint(canvas, laid, 1.0) }
  sheet = sheet_for(canvas, laid)
  paint(canvas, laid, 0.0, sheet: sheet)
  start = await Window.next_frame()
  var wound = 0.0
  while wound < 1.0 {
    wound = min(1.0, (await Window.next_frame() - start) / winding_ms)
    paint(canvas, laid, wound, sheet: sheet)
  }
}

fn sheet_for(canvas: HTMLCanvasElement, laid: Hank) -> HTMLCanvasElement? {
  sheet = document.create_element("canvas")
  sheet.width = canvas.width
  sheet.height = canvas.height
  pen = try sheet.get_context("2d")
  pen.scale(sharpness, sharpness)
  laid.draw_sheet(pen)
  sheet
}

fn paint(canvas: HTMLCanvasElement, laid: Hank, wound: F64, sheet: HTMLCanvasElement? = none) {
  pen = canvas.get_context("2d") else return
  pen.set_transform(sharpness, 0, 0, sharpness, 0, 0)
  detail = "{words.meters(game.trip.yarn.length())} in {words.seconds(game.trip.milliseconds())}"
  laid.draw(pen, game.place.plan.name, detail, wound, sheet)
}

fn save_picture() {
  canvas = document.element("canvas#skein")
  name = "{game.place.plan.name} skein.png"

  // The yarn may still be winding on, and the picture should have all of it.
  paint(canvas, Hank(Skein(game.trip)), 1.0)
  picture = await canvas.blob("image/png") else return
  Files.download(File([picture], name, type: "image/png"))
}
