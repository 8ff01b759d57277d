import ./point { Point }
import ./strands { Strand }

// Two pockets of the same size, tied by a strand, with `gap` between their parcels.
fn pair(size: F64, gap: F64) -> Paste {
  first = Parcel { at: Point {}, hollow: size, radius: size + 1.0 }
  second = Parcel { ..first, at: Point(2.0 * first.radius + gap, 0.0) }
  Paste { parcels: [first, second], strands: [Strand { first: 0, second: 1 }] }
}

fn joins(paste: Paste, gluten: F64) -> Bool {
  var gas = Gas(2)
  gas.make(20)
  for pocket in 0..2 { gas.trap(pocket, 10) }
  _ = give_way(edit gas, find(paste, gluten))
  gas.pocket_count() == 1
}

test "a wall fails when its pockets grow, or when its gluten weakens" {
  expect not joins(pair(12.0, 0.0), 1.0)
  expect joins(pair(25.0, 0.0), 1.0)
  expect joins(pair(12.0, 0.0), 0.2)
}

test "pockets that don't touch never join, however large and weak they are" {
  expect not joins(pair(60.0, 2.5), 0.0)
}

test "only a large pocket at the surface bursts" {
  expect bursts(Parcel { at: Point {}, hollow: 30.0, is_exposed: true }, 0, 0.5)
  expect not bursts(Parcel { at: Point {}, hollow: 8.0, is_exposed: true }, 0, 0.5)
  expect not bursts(Parcel { at: Point {}, hollow: 30.0 }, 0, 0.5)
}
