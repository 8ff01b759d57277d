import ./batches { aged, leave, rest }

test "the first gas stays dissolved, and the paste stays at the rubber band" {
  starter = aged(1)
  expect starter.gas.dissolved > 1000 and starter.gas.trapped() == 0
  expect starter.rise().is_near(1.0, 0.03)
}

test "pockets lift the paste by about the room that their gas takes" {
  starter = aged(5)
  expect starter.gas.pocket_count() > 100

  // A unit has an area of 3.3, and the jar is 300 wide. Discs don't pack quite tightly.
  lift = (starter.rise() - 1.0) * flat_depth
  expect 0.9 < lift / (F64(starter.gas.trapped()) * 3.3 / 300.0) < 1.2
}

test "a batch that's left alone joins its pockets, bursts them and sinks" {
  var starter = aged(6), joins = 0, vented = 0
  for _ in 0..18 * 60 {
    starter.step(1.0 / 60.0)
    for event in starter.events {
      if event is :joined(_) { joins += 1 }
      if event is :vented(_, units) { vented += units }
    }
  }

  expect joins > 30 and 3000 < vented < starter.gas.escaped
  expect starter.rise() < 1.3
}

test "a lively batch lifts its lid and creeps down the glass" {
  var starter = aged(5, seed: each(1, 2, 3))
  expect starter.paste.lid.angle < 0.001 and starter.paste.spilled() == 0
  leave(edit starter, 3)
  expect starter.culture.age() == :lively and starter.paste.lid.angle > 0.05
  leave(edit starter, 5)
  expect starter.paste.spilled() > 15
}

test "in a cool kitchen it stays in the jar" {
  var starter = Starter { ..Starter(1), warmth: :cool }
  leave(edit starter, 24)
  expect starter.paste.spilled() == 0
}

test "a thump breaks the weakest walls, and the rest hold" {
  var starter = aged(7)
  rest(edit starter, 120)
  before = starter.gas.pocket_count()
  starter.thump()
  expect starter.gas.pocket_count() == before
  rest(edit starter, 60)
  expect before / 2 < starter.gas.pocket_count() < before - 10
}

test "a feed clears up the spills and refills the jar, and the batch rises again" {
  var starter = aged(24)
  expect starter.paste.spilled() > 0
  starter.feed(:white)
  rest(edit starter, 300)
  expect starter.paste.parcels.all(parcel => jar.holds(parcel.at))
  expect 0.97 < starter.rise() < 1.25
  leave(edit starter, 7)
  expect starter.rise() > 2.0
}

test "a second feed during the pour does nothing" {
  var starter = aged(3)
  starter.feed(:rye)
  rest(edit starter, 60)
  (culture, escaped) = (starter.culture, starter.gas.escaped)
  starter.feed(:white)
  expect starter.culture == culture and starter.gas.escaped == escaped
}
