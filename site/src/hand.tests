import ./batches { aged, prod, rest }

test "a young batch springs back from a finger, and keeps its gas" {
  var starter = aged(4, seed: each(1, 2, 3))
  rest(edit starter, 60)
  (surface, trapped) = (starter.air.surface_at(0.0), starter.gas.trapped())
  prod(edit starter)
  dent = starter.air.surface_at(0.0) - surface
  expect dent > 80.0
  rest(edit starter, 90)
  expect starter.air.surface_at(0.0) - surface < dent / 3.0
  expect starter.gas.trapped() > trapped * 95 / 100
}

test "an old batch caves in, and stays down" {
  var starter = aged(13, seed: each(1, 2, 3))
  rest(edit starter, 60)
  (surface, trapped) = (starter.air.surface_at(0.0), starter.gas.trapped())
  prod(edit starter)
  rest(edit starter, 180)
  expect starter.air.surface_at(0.0) > surface + 60.0
  expect starter.gas.trapped() < trapped * 80 / 100
}

test "a hand that only hovers touches nothing, and goes away" {
  var starter = aged(5)
  rest(edit starter, 60)
  escaped = starter.gas.escaped
  starter.hand.aim_at(Point(0.0, -50.0))
  rest(edit starter, 90)
  expect -500.0 < starter.hand.tip.y < starter.level() - tool_radius
  rest(edit starter, 240)
  expect starter.gas.escaped == escaped and starter.paste.lid.angle < 0.01
}

test "the quickest click is still a whole poke" {
  var starter = aged(1)
  starter.hand.aim_at(Point(each(-900.0, 0.0, 900.0), -590.0))
  starter.hand.press()
  starter.hand.release()
  rest(edit starter, 50)
  expect jar.holds(starter.hand.tip) and starter.hand.tip.y > -150.0
  rest(edit starter, 60)
  expect starter.hand.tip.y < -200.0
}

test "stirring knocks a lively batch back, and keeps it in the jar" {
  var starter = aged(6)
  trapped = starter.gas.trapped()
  starter.hand.tool = :spoon
  starter.hand.press()
  for moment in 0..360 {
    starter.hand.aim_at(Point(0.0, -170.0) + Point.toward(F64(moment) / 12.0) * 100.0)
    starter.step(0.0)
  }

  starter.hand.release()
  rest(edit starter, 150)
  expect starter.gas.trapped() < trapped / 2 and starter.rise() < 1.5
  expect starter.paste.spilled() < 20
}
