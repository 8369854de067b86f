// A position, a velocity or a force in the plane. As on a canvas, y points down, and so a positive
// angle turns clockwise.
pub data Vector { x: F64 = 0.0, y: F64 = 0.0 }
pub Vector is vector

pub fn Vector.along(self, other: Vector) -> F64 { @x * other.x + @y * other.y }
pub fn Vector.length(self) -> F64 { (@x * @x + @y * @y).sqrt() }
pub fn Vector.angle(self) -> F64 { @y.atan2(@x) }

pub fn Vector.turned(self, angle: F64) -> Vector {
  (sine, cosine) = (angle.sin(), angle.cos())
  Vector { x: @x * cosine - @y * sine, y: @x * sine + @y * cosine }
}

pub fn Vector.limited_to(self, longest: F64) -> Vector {
  length = @length()
  if length > longest { self * (longest / length) } else { self }
}

expect Vector { x: 6.0, y: 8.0 }.limited_to(5.0) == Vector { x: 3.0, y: 4.0 }
expect Vector { x: 1.0 }.turned(90.0.to_radians()).y == 1.0
