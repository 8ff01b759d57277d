import ./batches { aged }

test "the first gas stays dissolved, and the paste stays at the rubber band" {
  starter = aged(1)
  expect starter.gas.dissolved > 1000 and starter.gas.trapped() == 0
  expect starter.rise().is_near(1.0, 0.03)
}

test "pockets lift the paste by about the room that their gas takes" {
  starter = aged(5)
  expect starter.gas.pocket_count() > 100

  // A unit has an area of 3.3, and the jar is 300 wide. Discs don't pack quite tightly.
  lift = (starter.rise() - 1.0) * flat_depth
  expect 0.9 < lift / (F64(starter.gas.trapped()) * 3.3 / 300.0) < 1.2
}

test "a batch that's left alone joins its pockets, bursts them and sinks" {
  var starter = aged(6), joins = 0, vented = 0
  for _ in 0..18 * 60 {
    starter.step(1.0 / 60.0)
    for event in starter.events {
      if event is :joined(_) { joins += 1 }
      if event is :vented(_, units) { vented += units }
    }
  }

  expect joins > 30 and 3000 < vented < starter.gas.escaped
  expect starter.rise() < 1.3
}
