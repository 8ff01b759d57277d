// A position or a velocity in the picture, with y pointing down.
pub data Point { x: F64 = 0.0, y: F64 = 0.0 }
pub Point is vector

pub fn Point.new(x: F64, y: F64) -> Point { Point { x, y } }

// The direction that's `angle` radians clockwise from the right.
pub fn Point.toward(angle: F64) -> Point { Point(angle.cos(), angle.sin()) }

pub fn Point.dot(self, other: Point) -> F64 { @x * other.x + @y * other.y }
pub fn Point.length(self) -> F64 { (@x * @x + @y * @y).sqrt() }

pub fn Point.distance(self, other: Point) -> F64 {
  (across, down) = (other.x - @x, other.y - @y)
  (across * across + down * down).sqrt()
}

pub fn Point.limited_to(self, length: F64) -> Point {
  if @length() <= length { self } else { self * (length / @length()) }
}

// The nearest point on the line that runs from `start` to `end`.
pub fn Point.nearest_on(self, start: Point, end: Point) -> Point {
  line = end - start
  start + line * ((self - start).dot(line) / line.dot(line)).clamp(0.0, 1.0)
}
