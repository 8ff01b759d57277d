// The shapes of the pockets. One is round by itself, and flattens where it presses on another.
import math { tau }
import ./gas { Wall }
import ./jar
import ./parcel { Parcel }
import ./point { Point }
import ./starter { Starter }
import ./walls

const spokes: List<Point> = List.filled_by(10, i => Point.toward(F64(i) * tau / 10.0))

// `reach` says how far the pocket goes along each of the spokes.
pub data Shape { center: Point, radius: F64, reach: List<F64> }

pub fn shapes(starter: Starter) -> List<Shape> {
  parcels = starter.paste.parcels
  var drawn = List.filled_by(parcels.size, i => Shape(parcels[i], i))
  hollows = List.filled_by(parcels.size, i => i).filter(i => parcels[i].hollow > 0.0)
  for place, first in hollows {
    for second in hollows[..place] {
      if not drawn[first].could_meet(drawn[second]) { continue }
      if parcels[first].drains_into == second or parcels[second].drains_into == first { continue }
      thickness = thickness_of(walls.between(parcels, first, second, starter.toughness()))
      drawn[first].press_on(parcels[second], thickness)
      drawn[second].press_on(parcels[first], thickness)
    }
  }

  for i, parcel in parcels {
    if parcel.drains_into is some(other) { drawn[i].sink_into(parcels[other]) }
  }

  drawn.retain(shape => shape.radius > 0.0)
  drawn
}

// A wall thins as it nears its limit, so the player can see which will go next.
fn thickness_of(wall: Wall?) -> F64 {
  used = wall.map(film => F64(film.stretch) / F64(film.strength)) else 0.0
  0.5 + 3.0 * max(0.0, 1.0 - used)
}

fn Shape.could_meet(self, other: Shape) -> Bool {
  @center.distance(other.center) < 1.35 * (@radius + other.radius) + 2.0
}

// A pocket that has just joined another shows as a lobe on its side.
fn Shape.sink_into(edit self, other: Parcel) {
  @center = other.at + (@center - other.at).limited_to(other.hollow * 0.7 + @radius * 0.6)
}

// A buried pocket bulges into the gaps round it, and `quirk` makes each a little lopsided.
fn Shape.new(parcel: Parcel, quirk: Int) -> Shape {
  var shape = Shape { center: parcel.at, radius: parcel.hollow, reach: [] }
  if parcel.hollow == 0.0 { return shape }
  lean = spokes[quirk % spokes.size]
  (size, bulge) = if parcel.is_exposed { (0.98, 0.04) } else { (1.1, 0.24) }
  shape.reach = spokes.map(spoke => parcel.hollow * (size + bulge * spoke.dot(lean).abs()))
  glass = jar.clearance(parcel.at)
  shape.flatten(-glass.direction, glass.distance - 1.0)
  shape
}

// Leaves room for a wall of this thickness, along the line where the two pockets meet.
fn Shape.press_on(edit self, other: Parcel, thickness: F64) {
  distance = max(@center.distance(other.at), 0.001)
  middle = (distance + @radius - other.hollow) / 2.0
  @flatten((other.at - @center) / distance, middle - thickness / 2.0)
}

fn Shape.flatten(edit self, direction: Point, distance: F64) {
  for i, edit reach in @reach {
    facing = spokes[i].dot(direction)
    if facing > 0.0 { reach = min(reach, max(distance, 0.5) / facing) }
  }
}

// The corners of the pocket, shrunk to `scale` and moved by `shift` times its radius.
pub fn Shape.corners(self, scale: F64 = 1.0, shift: Point = Point {}) -> List<Point> {
  center = @center + shift * @radius
  List.filled_by(@reach.size, i => center + spokes[i] * (@reach[i] * scale))
}
