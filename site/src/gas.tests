// Of 100 units, 5, 20 and 30 are in the first three pockets, and the other 45 are dissolved.
fn sample() -> Gas {
  var gas = Gas(4)
  gas.make(100)
  gas.trap(0, 5)
  gas.trap(1, 20)
  gas.trap(2, 30)
  gas
}

test "no more gas is trapped or let out than is dissolved" {
  var gas = sample()
  gas.fizz(5)
  gas.trap(3, 1000)
  gas.fizz(1000)
  expect gas.pockets == [5, 20, 30, 40]
  expect (gas.made, gas.dissolved, gas.trapped(), gas.escaped) == (100, 0, 95, 5)
}

test "a wall holds at exactly its strength, and fails just past it" {
  var gas = sample()
  expect not gas.join(Wall { first: 0, second: 1, stretch: 70, strength: 70 })
  expect gas.pocket_count() == 3
  expect gas.join(Wall { first: 0, second: 1, stretch: 71, strength: 70 })
  expect gas.pockets == [0, 25, 30, 0] and gas.pocket_count() == 2
}

test "gas doesn't move through the wall of a pocket that has already gone" {
  var gas = sample()
  expect gas.join(Wall { first: 1, second: 2, stretch: 9, strength: 1 })
  expect not gas.join(Wall { first: 0, second: 1, stretch: 9, strength: 1 })
  expect gas.pockets == [5, 0, 50, 0]
}

test "venting twice counts the gas once" {
  var gas = sample()
  for _ in 0..2 { gas.vent([true, false, true, true]) }
  expect gas.pockets == [0, 20, 0, 0] and gas.escaped == 35
}
