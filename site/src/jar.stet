// The shape of the jar, in cross section. It stands on the counter, which is at y = 0, and its
// middle is at x = 0.
import ./point { Point }

pub const half_width = 150.0
pub const glass = 10.0
pub const floor = -14.0
pub const rim = -372.0
pub const corner = 34.0

// The way out from the nearest solid surface, and how far off that is. The distance is negative
// for a point that's inside the solid.
pub data Clearance { direction: Point, distance: F64 }

pub fn holds(point: Point) -> Bool { point.x.abs() < half_width + glass / 2.0 and point.y > rim }

pub fn is_spilled(point: Point) -> Bool { point.y > rim and not holds(point) }

pub fn clearance(point: Point) -> Clearance {
  if point.y <= rim { return from_lip(point) }
  if holds(point) { from_inside(point) } else { from_outside(point) }
}

fn side_of(point: Point) -> F64 {
  if point.x < 0.0 { -1.0 } else { 1.0 }
}

fn from_lip(point: Point) -> Clearance {
  away = point - Point((half_width + glass / 2.0) * side_of(point), rim)
  length = max(away.length(), 0.001)
  Clearance { direction: away / length, distance: length - glass / 2.0 }
}

fn from_inside(point: Point) -> Clearance {
  side = side_of(point)
  (to_wall, to_floor) = (half_width - point.x.abs(), floor - point.y)
  if to_wall < corner and to_floor < corner {
    inward = Point(side * (to_wall - corner), to_floor - corner)
    return Clearance { direction: inward / inward.length(), distance: corner - inward.length() }
  }

  if to_wall < to_floor {
    return Clearance { direction: Point(-side, 0.0), distance: to_wall }
  }

  Clearance { direction: Point(0.0, -1.0), distance: to_floor }
}

fn from_outside(point: Point) -> Clearance {
  to_wall = point.x.abs() - half_width - glass
  if -point.y < to_wall {
    return Clearance { direction: Point(0.0, -1.0), distance: -point.y }
  }

  Clearance { direction: Point(side_of(point), 0.0), distance: to_wall }
}
