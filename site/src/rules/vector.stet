// A position in centimeters, or a velocity or a direction. The y axis points down.
pub data Vector { x: F64 = 0.0, y: F64 = 0.0 }
pub Vector is vector

pub fn at(x: F64, y: F64) -> Vector { Vector { x, y } }
pub fn toward(angle: F64) -> Vector { at(angle.cos(), angle.sin()) }

pub fn Vector.length(self) -> F64 { (@x * @x + @y * @y).sqrt() }
pub fn Vector.angle(self) -> F64 { @y.atan2(@x) }
pub fn Vector.dot(self, other: Vector) -> F64 { @x * other.x + @y * other.y }

// A quarter turn clockwise, as it's seen on the screen.
pub fn Vector.turned(self) -> Vector { at(-@y, @x) }

// A vector of zero has no direction, so it's taken to point up.
pub fn Vector.unit(self) -> Vector {
  if @length() == 0.0 { at(0.0, -1.0) } else { self / @length() }
}

// The point between `from` and `to` that's nearest to this one.
pub fn Vector.nearest_on(self, from: Vector, to: Vector) -> Vector {
  span = to - from
  if span.dot(span) == 0.0 { return from }
  from + span * ((self - from).dot(span) / span.dot(span)).clamp(0.0, 1.0)
}
