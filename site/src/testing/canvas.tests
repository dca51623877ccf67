// Reading the canvas back, and finding what the page lays over it.
import test_tabs { BoundingBox, BrowserTab, css }
import ../draw/mark
import ../rules/vector { Vector, at }
import ./layout { margin_in }

// A canvas's color at a point, written as in CSS.
pub fn color_at(tab: BrowserTab, selector: Str, x: F64, y: F64) -> Text {
  color = tab.color_at(css(selector), x, y)
  "#{color.r.hex(2)}{color.g.hex(2)}{color.b.hex(2)}"
}

// What the page lays over the canvas, in the canvas's own pixels.
pub fn overlays(
  tab: BrowserTab,
  selector: Str = ".panel, #sign, .advice span, .pads button, dialog",
) -> List<BoundingBox> {
  stage = tab.bounding_box(css("#stage"))
  tab.bounding_boxes(css(selector))
    .map(it => BoundingBox { ..it, x: it.x - stage.x, y: it.y - stage.y })
}

// Whether the mark's color is this far from a point, on each side of it.
pub fn is_red_round(tab: BrowserTab, center: Vector, radius: F64) -> Bool {
  [at(radius, 0.0), at(-radius, 0.0), at(0.0, radius), at(0.0, -radius)].all(
    it => color_at(tab, "#stage", center.x + it.x, center.y + it.y) == mark.color
  )
}

pub fn is_uncovered(tab: BrowserTab, center: Vector) -> Bool {
  ring = BoundingBox { x: center.x - 12.75, y: center.y - 12.75, width: 25.5, height: 25.5 }
  not overlays(tab).any(it => it.overlaps(ring))
}

// How many pixels of a row, between the margins, have the pale pink of the tag's words.
pub fn lettering_in(tab: BrowserTab, y: F64) -> Int {
  from = margin_in(tab)
  to = tab.bounding_box(css("#stage")).width - from
  List.filled_by((to - from).to_int_clamped(0, 999) / 2, i => from + 2.0 * F64(i)).count(x => {
    pixel = tab.color_at(css("#stage"), x, y)
    pixel.r > 200 and pixel.r - 40 > pixel.g > 150 and pixel.b > pixel.g
  })
}
