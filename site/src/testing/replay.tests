// A run with its camera and effects, frame by frame, to tell a test what the canvas should show.
import test_tabs { BrowserTab, css }
import ../draw/camera { Camera, Circle }
import ../draw/effects { Effects }
import ../draw/hanging
import ../draw/mark { marked_point }
import ../draw/scene
import ../rules/recording { controls_at }
import ../rules/vector { Vector }
import ./canvas { overlays }
import ./layout { margin_in }
import ./run { Run }

pub data Replay { run: Run, extras: Effects }

// The effects start afresh, as they do at a start or a join.
pub fn Replay.new(run: Run) -> Replay { Replay { run, extras: Effects(run.trip) } }

// Page tests run at 25 frames a second, so a frame has 10 ticks, and a beat has 6 frames. `moves`
// is the whole recording, and this carries on from wherever it has got to.
pub fn Replay.play(edit self, moves: Str, frames: Int) {
  for _ in 0..frames {
    @extras.advance(@run.place, @run.trip, 0.04)
    for _ in 0..10 {
      events = @run.tick(controls_at(moves, @run.trip.ticks))
      for event in events { @extras.react(event, @run.trip) }
    }
  }
}

// The page's camera.
pub fn Replay.lens_on(self, tab: BrowserTab) -> Camera {
  stage = tab.bounding_box(css("#stage"))
  var lens = Camera {
    width: stage.width.round(),
    height: stage.height.round(),
    margin: margin_in(tab),
  }

  if tab.is_visible(css(".advice span")) {
    lens.foot = stage.height - overlays(tab, selector: ".advice span")[0].y
  }

  scene.aim(edit lens, @run.place, @run.trip, @extras)
  lens
}

pub fn Replay.spindle_in(self, lens: Camera) -> Circle {
  lens.circle_on_screen(hanging.spindle_outline(@run.trip, @run.trip.spindle.position))
}

// Where the weakest stretch is on the page's canvas.
pub fn Replay.stretch_on(self, tab: BrowserTab) -> Vector {
  lens = @lens_on(tab)
  lens.to_screen(
    @extras.wreck?.frayed_end() else marked_point(@run.trip, hanging.yarn_points(@run.trip))
  )
}
