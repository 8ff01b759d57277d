// A map of where the open air reaches, on a grid. Its edge is the surface of the paste. The same
// map decides what's drawn as the surface and which pockets are next to the air.
import math { tau }
import ./jar
import ./parcel { Parcel, thickest_skin }
import ./point { Point }

pub const columns = 171
pub const rows = 145
const spacing = 5.0
const left = -425.0
const top = -700.0

// Each parcel's paste is blurred this far past its edge, which smooths the surface.
const blur = 8.0

// Paste counts as solid where it's at least this thick.
const solid = 0.8

const compass: List<Point> = List.filled_by(8, i => Point.toward(F64(i) * tau / 8.0))
const is_wall: List<Bool> = List.filled_by(columns * rows, node => is_in_glass(position(node)))

pub type Air { thickness: List<F64>, pub readonly is_open: List<Bool> }

pub fn position(node: Int) -> Point {
  Point(left + F64(node % columns) * spacing, top + F64(node / columns) * spacing)
}

fn is_in_glass(point: Point) -> Bool { point.y >= 0.0 or jar.clearance(point).distance <= 0.0 }

// These leave out the edge of the grid, so that it stays clear of paste.
fn column_at(x: F64) -> Int { ((x - left) / spacing + 0.5).to_int_clamped(1, columns - 2) }
fn row_at(y: F64) -> Int { ((y - top) / spacing + 0.5).to_int_clamped(1, rows - 2) }

pub fn Air.new(parcels: [Parcel]) -> Air {
  var thickness = List.filled(columns * rows, 0.0)
  for parcel in parcels { spread(edit thickness, parcel) }
  is_open = flood(thickness)
  Air { thickness, is_open }
}

fn spread(edit thickness: [F64], parcel: Parcel) {
  reach = parcel.radius + blur
  (first, last) = (column_at(parcel.at.x - reach), column_at(parcel.at.x + reach))
  for row in row_at(parcel.at.y - reach)..=row_at(parcel.at.y + reach) {
    down = top + F64(row) * spacing - parcel.at.y
    for column in first..=last {
      across = left + F64(column) * spacing - parcel.at.x
      depth = (reach - (across * across + down * down).sqrt()) / blur
      if depth > 0.0 { thickness[row * columns + column] += depth * depth }
    }
  }
}

// Air spreads from the top corner until it meets paste or glass, so it never gets into a gap that's
// sealed inside the paste.
fn flood(thickness: [F64]) -> List<Bool> {
  var is_open = List.filled(columns * rows, false), waiting: List<Int> = [0]
  while waiting.pop() is some(node) {
    if is_open[node] or is_wall[node] or thickness[node] >= solid { continue }
    is_open[node] = true
    if node % columns > 0 { waiting.push(node - 1) }
    if node % columns < columns - 1 { waiting.push(node + 1) }
    if node >= columns { waiting.push(node - columns) }
    waiting.push(node + columns)
  }

  is_open
}

pub fn Air.reaches(self, point: Point) -> Bool {
  @is_open[row_at(point.y) * columns + column_at(point.x)]
}

// Whether there's open air no more than a skin away from a parcel, on any side.
pub fn Air.touches(self, parcel: Parcel) -> Bool {
  compass.any(direction => @reaches(parcel.at + direction * (parcel.radius + thickest_skin)))
}

// Whether a node is drawn as paste. That includes the gaps that are sealed inside it.
pub fn Air.is_paste(self, node: Int) -> Bool {
  not @is_open[node] and (@thickness[node] >= solid or not is_wall[node])
}

// Where the surface passes between a node of paste and its neighbor.
pub fn Air.crossing(self, inside: Int, outside: Int) -> Point {
  drop = max(@thickness[inside] - @thickness[outside], 0.001)
  share = ((@thickness[inside] - solid) / drop).clamp(0.0, 1.0)
  position(inside) + (position(outside) - position(inside)) * share
}

// The y of the top of the paste in the jar. Looking up from the bottom ignores any loose drops.
pub fn Air.surface_at(self, x: F64) -> F64 {
  var node = row_at(0.0) * columns + column_at(x)
  while not @is_open[node] { node -= columns }
  @crossing(node + columns, node).y
}
