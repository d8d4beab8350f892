// The Poincaré disk, which fits the whole hyperbolic plane inside a circle of radius 1.

// A complex number, with y pointing down the screen. So angles run clockwise.
pub data Point { x: F64 = 0.0, y: F64 = 0.0 }
pub Point is vector

pub fn Point.at_angle(angle: F64) -> Point { Point { x: angle.cos(), y: angle.sin() } }
pub fn Point.angle(self) -> F64 { @y.atan2(@x) }
pub fn Point.length(self) -> F64 { @length_squared().sqrt() }
fn Point.length_squared(self) -> F64 { @x * @x + @y * @y }
fn Point.conjugate(self) -> Point { Point { x: @x, y: -@y } }

pub fn Point.times(self, other: Point) -> Point {
  Point { x: @x * other.x - @y * other.y, y: @x * other.y + @y * other.x }
}

pub fn Point.over(self, other: Point) -> Point { self * other.conjugate() / other.length_squared() }

// A rigid motion of the plane, which takes z to (az + b) / (b̄z + ā).
pub type Motion { a: Point, b: Point }

pub fn Motion.rotation(angle: F64) -> Motion {
  Motion { a: Point.at_angle(angle / 2.0), b: Point {} }
}

// Slides the middle of the disk straight to `point`.
pub fn Motion.slide_to(point: Point) -> Motion { Motion { a: Point { x: 1.0 }, b: point } }

pub fn Motion.apply(self, point: Point) -> Point {
  (@a * point + @b) / (@b.conjugate() * point + @a.conjugate())
}

// The motion that makes `first`, and then this one. Only the ratio of a to b matters, so they're
// scaled to keep them from growing.
pub fn Motion.after(self, first: Motion) -> Motion {
  a = @a * first.a + @b * first.b.conjugate()
  b = @a * first.b + @b * first.a.conjugate()
  Motion { a: a / a.length(), b: b / a.length() }
}

// Where the middle of the disk goes.
pub fn Motion.center(self) -> Point { @b / @a.conjugate() }

// How large a thing looks at this point, beside how it would look in the middle.
pub fn scale_at(point: Point) -> F64 { max(0.0, 1.0 - point.length_squared()) }

// How far `to` would be from the middle, if `from` were slid there. It grows with their distance.
pub fn separation(from: Point, to: Point) -> F64 { Motion.slide_to(-from).apply(to).length() }

// The point that's this fraction of the way along the straight line between two others.
pub fn between(from: Point, to: Point, fraction: F64) -> Point {
  offset = Motion.slide_to(-from).apply(to)
  reach = (offset.length().atanh() * fraction).tanh()
  Motion.slide_to(from).apply(Point.at_angle(offset.angle()) * reach)
}
