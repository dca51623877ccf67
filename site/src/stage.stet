// The canvas that fills the window.
import browser
import page
import ./draw/camera { Camera, sign_depth }
import ./draw/scene
import ./game

// In CSS pixels, as it was last drawn.
pub var mill_width = 0.0

pub view Stage() {
  <canvas id="stage" role="img" aria-label="The mill" on.mount={await animate(element)}></canvas>
}

fn animate(canvas: HTMLCanvasElement) {
  pen = canvas.get_context("2d") else return
  loop {
    _ = await Window.next_frame()

    // This frame's panels and advice have to be on the page before they can be measured.
    await next_draw()
    (width, height) = (canvas.client_width, canvas.client_height)
    ratio = min(window.device_pixel_ratio, 2.0)
    fit(canvas, F64(width) * ratio, F64(height) * ratio)
    pen.set_transform(ratio, 0, 0, ratio, 0, 0)

    var lens = Camera {
      width: F64(width),
      height: F64(height),
      margin: margin(F64(width)),
      head: if game.has_sign { sign_depth } else { 0.0 },
      foot: foot(),
    }

    @mill_width = lens.mill_width()
    scene.aim(edit lens, game.place, game.trip, game.extras)
    scene.draw(pen, game.place, game.trip, game.extras, lens)
  }
}

// The demo stands back a little, to show the whole building. In a game, app.css either stacks the
// panels above the canvas or floats them over its sides, where they mustn't hide any of the mill.
// That margin must agree with --panel-width there.
fn margin(width: F64) -> F64 {
  if game.phase == :menu { return width * 0.1 }
  is_stacked = page.rect("#stage") is some(canvas) and canvas.y > 0.0
  if is_stacked { 0.0 } else { min(200.0, width * 0.3) }
}

// How far up the canvas the advice reaches, which depends on how many lines it takes.
fn foot() -> F64 {
  advice = page.rect(".advice span") else return 0.0
  canvas = page.rect("#stage") else return 0.0
  canvas.y + canvas.height - advice.y
}

// Setting a canvas's size wipes it, so that's only done when the size has changed.
fn fit(canvas: HTMLCanvasElement, width: F64, height: F64) {
  (across, down) = (width.to_int_clamped(1, 16_000), height.to_int_clamped(1, 16_000))
  if canvas.width != across { canvas.width = across }
  if canvas.height != down { canvas.height = down }
}
