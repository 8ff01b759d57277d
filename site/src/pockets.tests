import ./batches { aged, rest }

fn Shape.reach_along(self, direction: Point) -> F64 {
  @corners().map(corner => (corner - @center).dot(direction)).max() else 0.0
}

test "each pocket is drawn once, at the size of its gas, and apart from every other" {
  var starter = aged(11)
  rest(edit starter, 600)
  drawn = shapes(starter)
  expect drawn.size == starter.gas.pocket_count()
  area = drawn.sum(shape => tau / 2.0 * shape.radius * shape.radius)
  expect area.is_near(3.3 * F64(starter.gas.trapped()), 1.0)

  for place, first in drawn {
    for second in drawn[..place] {
      distance = first.center.distance(second.center)
      direction = (second.center - first.center) / distance
      expect first.reach_along(direction) + second.reach_along(-direction) < distance
    }
  }
}

test "knocked-back pockets of every size shrink away in the jar over a second and a half" {
  set_time_limit(5m)
  var starter = aged(each(3, 10))

  // This leaves some pockets halfway through joining others.
  starter.thump()
  rest(edit starter, 3)
  starter.feed(:white)
  radii = shapes(starter).map(shape => shape.radius)
  expect radii.size > 10
  for ticks in 1..90 {
    rest(edit starter, 1)
    drawn = shapes(starter)
    expect drawn.size == radii.size
    for i, shape in drawn {
      expect shape.radius.is_near(radii[i] * F64(90 - ticks) / 90.0, 1e-6)
        and jar.holds(shape.center)
    }
  }

  rest(edit starter, 2)
  expect shapes(starter).is_empty()
}
