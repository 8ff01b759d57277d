// Traces the edge of the paste, by marching squares.
import ./air { Air, columns, rows }
import ./point { Point }

// A closed loop round each piece of paste.
pub fn loops(air: Air) -> List<List<Point>> {
  var found = List<List<Point>>(), traced = Set<Int>()
  for node in columns..columns * rows {
    is_top_edge = air.is_paste(node) and not air.is_paste(node - columns)
    if is_top_edge and not traced.has(node) { found.push(follow(air, node, edit traced)) }
  }

  found
}

// Walks clockwise round the paste, with one foot on a node inside it and one on a node outside.
fn follow(air: Air, start: Int, edit traced: Set<Int>) -> List<Point> {
  var points = List<Point>(), inside = start, outside = start - columns
  loop {
    points.push(air.crossing(inside, outside))
    if outside == inside - columns { traced.add(inside) }
    ahead = turn_right(outside - inside)
    if not air.is_paste(inside + ahead) {
      outside = inside + ahead
    } else if air.is_paste(outside + ahead) {
      inside = outside + ahead
    } else {
      inside += ahead
      outside += ahead
    }

    if inside == start and outside == start - columns { return points }
  }
}

fn turn_right(step: Int) -> Int {
  if step.abs() == 1 { step * columns } else { -step / columns }
}

// Fills in the creases between parcels, as wet paste would. Points only ever move outward, so the
// outline never cuts through a pocket.
pub fn smoothed(take points: List<Point>) -> List<Point> {
  for _ in 0..10 {
    for i in 0..points.size {
      before = points[(i + points.size - 1) % points.size]
      after = points[(i + 1) % points.size]
      middle = (before + after) / 2.0
      outward = Point(after.y - before.y, before.x - after.x)
      if (middle - points[i]).dot(outward) > 0.0 { points[i] = middle }
    }
  }

  points
}
