// Fits the jar into a canvas of any shape. The kitchen fills whatever room is left.
import ./point { Point }

// The part of the kitchen that always shows.
const width_shown = 500.0
const height_shown = 700.0
const counter_shown = 100.0

// The size of the canvas, in pixels.
pub data Camera { width: F64, height: F64 }

pub fn Camera.zoom(self) -> F64 { min(@width / width_shown, @height / height_shown) }

// The pixel at which the middle of the jar meets the counter.
pub fn Camera.origin(self) -> Point { Point(@width / 2.0, @height - counter_shown * @zoom()) }

pub fn Camera.point_under(self, pixel: Point) -> Point { (pixel - @origin()) / @zoom() }

expect Camera { width: 2000.0, height: 1400.0 }.point_under(Point(1300.0, 0.0))
  == Point(150.0, -600.0)

expect Camera { width: 250.0, height: 900.0 }.point_under(Point(0.0, 850.0)) == Point(-250.0, 0.0)
