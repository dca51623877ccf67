// Which part of the mill is on the screen.
import ../rules/mill
import ../rules/vector { Vector, at }

// The camera always has room for this much of the mill, in centimeters.
const least_width = mill.width + 44.0
const least_height = 780.0

// This many pixels of ground have room for three lines of advice, and for the mark above them.
const least_ground = 90.0

// A sign's board is this many pixels deep. The page takes its height from here.
pub const sign_depth = 48.0

pub data Circle { center: Vector, radius: F64 }

// Whether something at this point, which reaches so far across and down, might touch the circle.
pub fn Circle.is_near(self, point: Vector, across: F64, down: F64) -> Bool {
  (point.x - @center.x).abs() < @radius + across and (point.y - @center.y).abs() < @radius + down
}

// The nearest places to its left and right for something that reaches so far across.
pub fn Circle.either_side(self, across: F64) -> (F64, F64) {
  (@center.x - @radius - across, @center.x + @radius + across)
}

// The sizes are in CSS pixels, and `focus` is the point of the mill that's in the middle. The mill
// keeps out of the margin on either side. It does go under a room's sign, which covers `head`
// pixels at the top, and under the page's advice, which covers `foot` pixels at the bottom.
pub data Camera {
  width: F64,
  height: F64,
  focus: Vector = Vector {},
  margin: F64 = 0.0,
  head: F64 = 0.0,
  foot: F64 = 0.0,
}

// The lowest height on the screen that nothing covers.
pub fn Camera.clear_height(self) -> F64 { @height - @foot }

pub fn Camera.scale(self) -> F64 {
  max(0.01, min((@width - 2.0 * @margin) / least_width, @height / least_height))
}

// How wide the mill is on the screen, with its walls.
pub fn Camera.mill_width(self) -> F64 { least_width * @scale() }

pub fn Camera.to_screen(self, point: Vector) -> Vector {
  (point - @focus) * @scale() + at(@width, @height) / 2.0
}

pub fn Camera.circle_on_screen(self, circle: Circle) -> Circle {
  Circle { center: @to_screen(circle.center), radius: circle.radius * @scale() }
}

pub fn Camera.top_left(self) -> Vector { @focus - at(@width, @height) / (2.0 * @scale()) }
pub fn Camera.bottom_right(self) -> Vector { @focus + at(@width, @height) / (2.0 * @scale()) }

// Whether any of the heights from `top` to `bottom` are on the screen.
pub fn Camera.sees(self, top: F64, bottom: F64) -> Bool {
  bottom > @top_left().y and top < @bottom_right().y
}

// Looks at this height, or as near as it can without showing much empty sky or ground.
pub fn Camera.look_at(edit self, y: F64, depth: F64) {
  half = @height / (2.0 * @scale())
  ground = max(120.0, least_ground / @scale())
  @focus = at(mill.width / 2.0, min(max(y, half - 240.0), depth + ground - half))
}

// Moves up or down just enough that neither the advice nor a sign covers this part of the mill. It
// leaves room for a sign even when there's none, so that the mill doesn't move when one goes up.
pub fn Camera.keep_in_sight(edit self, part: Circle) {
  Circle { center, radius } = @circle_on_screen(part)
  y = max(sign_depth + radius, min(center.y, @clear_height() - radius))
  @focus.y += (center.y - y) / @scale()
}

// The heights on the screen that are a whole number of `spacing` below `top`, as far as `bottom`.
pub fn Camera.rows(self, spacing: F64, top: F64, bottom: F64) -> List<F64> {
  first = ((@top_left().y - top) / spacing).floor().to_int_clamped(0, 9999)
  last = ((min(bottom, @bottom_right().y) - top) / spacing).floor().to_int_clamped(-1, 9999)
  List.filled_by(max(0, last - first + 1), row => top + spacing * F64(first + row))
}
