// A place or a movement in the picture, in centimeters, with y pointing down.
pub data Vector { x: F64 = 0.0, y: F64 = 0.0 }
pub Vector is vector

pub fn Vector.new(x: F64, y: F64) -> Vector { Vector { x, y } }

pub fn Vector.length(self) -> F64 { (@x * @x + @y * @y).sqrt() }

pub fn Vector.distance_to(self, other: Vector) -> F64 { (other - self).length() }

// Multiplies each axis by the other's.
pub fn Vector.times(self, other: Vector) -> Vector { Vector(@x * other.x, @y * other.y) }

pub fn Vector.dot(self, other: Vector) -> F64 { @x * other.x + @y * other.y }

// This is positive if `other` is a clockwise turn from this one, as seen on the screen.
pub fn Vector.cross(self, other: Vector) -> F64 { @x * other.y - @y * other.x }

pub fn Vector.angle(self) -> F64 { @y.atan2(@x) }

pub fn Vector.turned_left(self) -> Vector { Vector(@y, -@x) }

// The place that's a `share` of the way to `other`.
pub fn Vector.blend(self, other: Vector, share: F64) -> Vector { self + (other - self) * share }

pub fn Vector.rounded(self) -> Vector { Vector(@x.round(), @y.round()) }

// Rounding errors can only be bounded for numbers that are bounded themselves. This allows a
// kilometer each way, which is a hundred times the width of the picture.
pub fn Vector.is_in_range(self) -> Bool { @x.abs() <= 1e5 and @y.abs() <= 1e5 }

// The place that's `length` away in the direction of `target`, which may be nearer or farther.
pub fn Vector.step_toward(self, target: Vector, length: F64) -> Vector {
  require @is_in_range(), target.is_in_range(), 1.0 <= length <= 100.0
  claim (@distance_to(result) - length).abs() <= 1e-6
  claim result.x.abs() <= 1e6 and result.y.abs() <= 1e6

  step = (target - self).with_length(length)
  reached = self + step
  spec rounded = reached - self
  prove (rounded.x - step.x).abs() <= 1e-10 and (rounded.y - step.y).abs() <= 1e-10
  prove (rounded.x * rounded.x + rounded.y * rounded.y - length * length).abs() <= 2e-7
  reached
}

// A vector that's too short to have a direction is taken to point right.
fn Vector.with_length(self, length: F64) -> Vector {
  require @x.abs() <= 1e6, @y.abs() <= 1e6, 1.0 <= length <= 100.0
  claim (result.x * result.x + result.y * result.y - length * length).abs() <= 1e-9
  claim result.x.abs() <= 200.0 and result.y.abs() <= 200.0

  if @length() < 0.001 { Vector(length, 0.0) } else { self / @length() * length }
}
