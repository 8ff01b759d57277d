import ./batches { aged, loaf_of }
import ./culture { Age }
import ./oven

// These work from the corners alone, and call none of the code that placed them.
fn area_of(corners: [Point]) -> F64 {
  var twice = 0.0
  for i, from in corners {
    to = corners[(i + 1) % corners.size]
    twice += from.x * to.y - to.x * from.y
  }

  twice / 2.0
}

// A line to the right from inside a shape crosses its edge an odd number of times.
fn holds(corners: [Point], point: Point) -> Bool {
  var is_in = false
  for i, from in corners {
    to = corners[(i + 1) % corners.size]
    if (from.y > point.y) == (to.y > point.y) { continue }
    if point.x < from.x + (to.x - from.x) * (point.y - from.y) / (to.y - from.y) {
      is_in = not is_in
    }
  }

  is_in
}

data Bounds { left: F64, right: F64, top: F64, bottom: F64 }

fn bounds_of(corners: [Point]) -> Bounds {
  (xs, ys) = (corners.map(corner => corner.x).sorted(), corners.map(corner => corner.y).sorted())
  Bounds { left: xs[0], right: xs[xs.size - 1], top: ys[0], bottom: ys[ys.size - 1] }
}

fn Bounds.meets(self, other: Bounds) -> Bool {
  @left <= other.right and other.left <= @right and @top <= other.bottom and other.top <= @bottom
}

fn expect_a_true_slice(loaf: Loaf) {
  slice = of(loaf)
  expect slice.holes.size == loaf.holes.size and slice == of(loaf)
  gas = loaf.holes.sorted_by(units => -units)
  bounds = slice.holes.map(hole => bounds_of(hole))
  for i, hole in slice.holes {
    share = area_of(hole) / area_of(slice.holes[0])
    expect (share * F64(gas[0]) / F64(gas[i])).is_near(1.0, 1e-6)
    expect hole.all(corner => holds(slice.edge, corner))
    for j, other in slice.holes {
      if i == j or not bounds[i].meets(bounds[j]) { continue }
      expect not hole.any(corner => holds(other, corner))
    }
  }
}

test "any holes lie inside the crust and apart, with areas in proportion to their gas" (
  sizes: List<(u8, u8)>,
  age: Age,
) {
  set_time_limit(5m)
  holes = sizes.map(((one, other)) => 1 + Int(one) * other / 4)
  expect_a_true_slice(Loaf(:white, age, 10.0, holes))
}

test "so do no holes, a few huge ones, and as many as a jar can have" {
  set_time_limit(5m)
  (gas, largest) =
    each((0, 1), (2999, 2999), (15_000, 15_000), (40_000, 20_000), (850, 1), (34_000, 40))

  expect_a_true_slice(loaf_of(each(Age.ripe, Age.sour), gas, largest))
}

test "a real loaf's holes fit without shrinking, so that two loaves can be compared" {
  set_time_limit(5m)
  var starter = aged(each(3, 7, 10), seed: each(1, 2))
  loaf = oven.bake(edit starter, :white) else panic("no loaf")
  expect_a_true_slice(loaf)
  expect of(loaf).holes.sum(hole => area_of(hole)).is_near(1.4 * F64(loaf.gas()), 0.01)
}

fn height_of(age: Age, gas: Int) -> F64 { -bounds_of(of(loaf_of(age, gas, 500)).edge).top }

test "more gas makes a loaf taller, though a pancake slumps" {
  amounts = [0, 1, 2999, 3000, 3001, 8000, 12_000, 20_000, 40_000]
  for i in 1..amounts.size {
    (less, more) = (amounts[i - 1], amounts[i])
    expect height_of(:ripe, less) < height_of(:ripe, more)
    if less >= 3000 { expect height_of(:sour, less) < height_of(:sour, more) }
    if more >= 3000 { expect height_of(:sour, more) < 0.6 * height_of(:ripe, more) }
  }
}
