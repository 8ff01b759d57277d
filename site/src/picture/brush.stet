// Short ways to draw the shapes that the picture is made of.
import browser
import math { tau }
import ../point { Point }

pub type Pen = CanvasRenderingContext2D

pub fn box(pen: Pen, color: Str, x: F64, y: F64, width: F64, height: F64, round: F64 = 0.0) {
  pen.fill_style = color
  pen.begin_path()
  pen.round_rect(x, y, width, height, [round])
  pen.fill()
}

pub fn oval(pen: Pen, color: Str, center: Point, across: F64, down: F64) {
  pen.fill_style = color
  pen.begin_path()
  pen.ellipse(center.x, center.y, across, down, 0, 0, tau)
  pen.fill()
}

pub fn disc(pen: Pen, color: Str, center: Point, radius: F64) {
  oval(pen, color, center, radius, radius)
}

pub fn line(pen: Pen, color: Str, width: F64, from: Point, to: Point) {
  path = Path2D()
  path.move_to(from.x, from.y)
  path.line_to(to.x, to.y)
  stroke(pen, color, width, path)
}

pub fn stroke(pen: Pen, color: Str, width: F64, path: Path2D) {
  pen.stroke_style = color
  pen.line_width = width
  pen.stroke(path)
}

pub fn fill(pen: Pen, color: Str, path: Path2D) {
  pen.fill_style = color
  pen.fill(path)
}

// A gradient whose colors are evenly spaced.
pub fn fade(pen: Pen, from: Point, to: Point, colors: [Str]) -> CanvasGradient {
  gradient = pen.create_linear_gradient(from.x, from.y, to.x, to.y)
  for i, color in colors {
    gradient.add_color_stop(F64(i) / F64(colors.size - 1), color)
  }

  gradient
}

pub fn write(pen: Pen, color: Str, size: Int, words: Str, center: Point) {
  pen.fill_style = color
  pen.font = "italic {size}px Georgia, 'Liberation Serif', serif"
  pen.text_align = :center
  pen.text_baseline = :middle
  pen.fill_text(words, center.x, center.y)
}

// Adds a closed curve that rounds off each of the corners.
pub fn add_blob(path: Path2D, corners: [Point]) {
  last = corners.last() else return
  path.move_to((last.x + corners[0].x) / 2.0, (last.y + corners[0].y) / 2.0)
  for i, corner in corners {
    next = corners[(i + 1) % corners.size]
    (x, y) = ((corner.x + next.x) / 2.0, (corner.y + next.y) / 2.0)
    path.quadratic_curve_to(corner.x, corner.y, x, y)
  }
}
