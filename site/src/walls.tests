import ./point { Point }
import ./strands { Strand }

// Two pockets of the same size, tied by a strand, with `gap` between their parcels.
fn pair(size: F64, gap: F64) -> Paste {
  first = Parcel { at: Point {}, hollow: size, radius: size + 1.0 }
  second = Parcel { ..first, at: Point(2.0 * first.radius + gap, 0.0) }
  Paste { parcels: [first, second], strands: [Strand { first: 0, second: 1 }] }
}

fn joins(paste: Paste, gluten: F64) -> Bool {
  var gas = Gas(2)
  gas.make(20)
  for pocket in 0..2 { gas.trap(pocket, 10) }
  _ = give_way(edit gas, find(paste, gluten))
  gas.pocket_count() == 1
}

test "a wall fails when its pockets grow, or when its gluten weakens" {
  expect not joins(pair(12.0, 0.0), 1.0)
  expect joins(pair(25.0, 0.0), 1.0)
  expect joins(pair(12.0, 0.0), 0.2)
}

test "pockets that don't touch never join, however large and weak they are" {
  expect not joins(pair(60.0, 2.5), 0.0)
}

test "walls give way in turn, and one whose pocket has already gone is passed over" {
  var gas = Gas(6)
  gas.make(100)
  for pocket, units in [10, 20, 30, 7, 7, 9] { gas.trap(pocket, units) }
  walls = [(0, 1, 6), (0, 2, 6), (2, 1, 6), (3, 4, 6), (3, 5, 5)].map(
    ((first, second, stretch)) => Wall { first, second, stretch, strength: 5 }
  )
  joins = give_way(edit gas, walls).map(join => (join.emptied, join.filled, join.units))
  expect joins == [(0, 1, 30), (1, 2, 60), (4, 3, 14)]
  expect gas.pockets == [0, 0, 60, 14, 0, 9]
}

test "only a large pocket at the surface bursts" {
  expect bursts(Parcel { at: Point {}, hollow: 30.0, is_exposed: true }, 0, 0.5)
  expect not bursts(Parcel { at: Point {}, hollow: 8.0, is_exposed: true }, 0, 0.5)
  expect not bursts(Parcel { at: Point {}, hollow: 30.0 }, 0, 0.5)
}
