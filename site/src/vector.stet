// A position or a velocity in the plane, measured in atom widths, with y pointing down.
pub data Vector { x: F64 = 0.0, y: F64 = 0.0 }
pub Vector is vector

pub fn Vector.length_squared(self) -> F64 { @x * @x + @y * @y }
pub fn Vector.length(self) -> F64 { @length_squared().sqrt() }
pub fn Vector.along(self, direction: Vector) -> F64 { @x * direction.x + @y * direction.y }

// This turns the vector clockwise, as it's seen on the screen.
pub fn Vector.turned(self, degrees: F64) -> Vector {
  (sine, cosine) = (degrees.to_radians().sin(), degrees.to_radians().cos())
  Vector { x: @x * cosine - @y * sine, y: @x * sine + @y * cosine }
}
