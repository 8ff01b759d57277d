// The cut face of a loaf: its outline, and where each hole lies. It stands on y = 0, and its middle
// is at x = 0. This goes by the loaf alone, so a loaf looks the same whenever it's opened.
import math { tau }
import random { Rng }
import ./loaf { Loaf }
import ./point { Point }

const half_width = 170.0

// The area that a unit of gas takes up, unless the holes then don't fit.
const unit_area = 1.4

// The least crumb between two holes, and between a hole and the crust.
const thinnest_wall = 1.5
const margin = 3.0

const spokes: List<Point> = List.filled_by(36, i => Point.toward(F64(i) * tau / 36.0))

// These are the corners of the crumb's edge and of each hole, clockwise. The largest hole is first.
pub data Slice { edge: List<Point>, holes: List<List<Point>> }

pub fn of(loaf: Loaf) -> Slice {
  edge = edge_for(loaf.gas())
  var rng = random.new(loaf.gas()), area = unit_area
  largest_first = loaf.holes.sorted().reversed()
  loop {
    if scatter(largest_first, area, edge, edit rng) is some(holes) {
      slice = Slice { edge, holes }
      return if loaf.verdict() == :pancake { slice.slumped() } else { slice }
    }

    // They all shrink together, so that they stay in proportion.
    area *= 0.85
  }
}

fn Slice.slumped(self) -> Slice { Slice { edge: squashed(@edge), holes: @holes.map(squashed) } }

fn squashed(corners: List<Point>) -> List<Point> {
  corners.map(corner => Point(corner.x * 1.25, corner.y * 0.5))
}

// A dome on a flat base, which is taller and rounder the more gas it has. It's always convex.
fn edge_for(gas: Int) -> List<Point> {
  risen = F64(gas) / (F64(gas) + 14_000.0)
  height = 66.0 + 310.0 * risen
  List.filled_by(72, i => {
    way = Point.toward(F64(i) * tau / 72.0)
    (reach, roundness) = if way.y < 0.0 { (0.7, 0.55 + 0.6 * risen) } else { (0.3, 0.55) }
    Point(half_width * eased(way.x, roundness), height * (reach * eased(way.y, roundness) - 0.3))
  })
}

fn eased(amount: F64, power: F64) -> F64 {
  if amount < 0.0 { -(-amount).pow(power) } else { amount.pow(power) }
}

// The circle that a hole has to itself.
data Room { center: Point, radius: F64 }

// Gives each hole `area` for each of its units, or returns none if there's no room for one of them.
fn scatter(holes: [Int], area: F64, edge: [Point], edit rng: Rng) -> List<List<Point>>? {
  var rooms = List<Room>(), placed = List<List<Point>>()
  for units in holes {
    shape = lopsided(F64(units) * area, edit rng)
    radius = shape.map(corner => corner.length()).max() else panic("a hole has no corners")
    room = try find_room(radius, rooms, edge, edit rng)
    rooms.push(room)
    placed.push(shape.map(corner => room.center + corner))
  }

  placed
}

// An uneven oval round the origin, with just this area.
fn lopsided(area: F64, edit rng: Rng) -> List<Point> {
  (oval, lobe, dimple) = (rng.float() * tau, rng.float() * tau, rng.float() * tau)
  reach = List.filled_by(spokes.size, i => {
    angle = F64(i) * tau / F64(spokes.size)
    1.0
      + 0.15 * (2.0 * angle + oval).cos()
      + 0.06 * (3.0 * angle + lobe).cos()
      + 0.02 * (5.0 * angle + dimple).cos()
  })

  // It's a fan of triangles, one between each spoke and the next.
  var fan = 0.0
  for i, length in reach {
    fan += length * reach[(i + 1) % reach.size] * spokes[1].y / 2.0
  }

  List.filled_by(spokes.size, i => spokes[i] * (reach[i] * (area / fan).sqrt()))
}

fn find_room(radius: F64, taken: [Room], edge: [Point], edit rng: Rng) -> Room? {
  top = top_of(edge)
  for _ in 0..1000 {
    center = Point((2.0 * rng.float() - 1.0) * half_width, rng.float() * top)
    is_clear =
      taken.all(room => center.distance(room.center) >= radius + room.radius + thinnest_wall)
    if is_clear and is_inside(center, radius + margin, edge) { return Room { center, radius } }
  }

  none
}

// The y of the highest of these corners.
pub fn top_of(corners: [Point]) -> F64 {
  corners.map(corner => corner.y).min() else panic("a shape has no corners")
}

// Whether a point is at least `depth` inside every side of a convex edge.
fn is_inside(point: Point, depth: F64, edge: [Point]) -> Bool {
  for i, corner in edge {
    side = edge[(i + 1) % edge.size] - corner
    if (point - corner).dot(Point(-side.y, side.x)) < depth * side.length() { return false }
  }

  true
}
