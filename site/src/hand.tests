import ./batches { aged, circling, click, drag, fed, leave_until, prod, rest }
import ./culture { Flour }
import ./referee { Referee }
import ./starter { Starter }

// How far the paste under the finger went down, and how far down it still was five seconds later.
data Dent { deepest: F64, left: F64 }

fn dent_of_a_click(edit starter: Starter, x: F64) -> Dent {
  surface = starter.air.surface_at(x)
  starter.hand.aim_at(Point(x, -150.0))
  click(edit starter)
  var dent = Dent { deepest: 0.0, left: 0.0 }
  for _ in 0..300 {
    starter.step(0.0)
    dent.left = starter.air.surface_at(x) - surface
    dent.deepest = max(dent.deepest, dent.left)
  }

  dent
}

fn expect_a_bounce(edit starter: Starter, x: F64) {
  rest(edit starter, 60)
  expect starter.culture.age() == :young
  trapped = starter.gas.trapped()
  dent = dent_of_a_click(edit starter, x)
  expect dent.deepest > 60.0 and dent.left < dent.deepest / 4.0
  expect starter.gas.trapped() >= trapped * 9 / 10
}

test "a young batch springs back from a finger, and keeps its gas" {
  var starter = aged(4, seed: each(1, 2, 3))
  rest(edit starter, 60)
  (surface, trapped) = (starter.air.surface_at(0.0), starter.gas.trapped())
  prod(edit starter)
  dent = starter.air.surface_at(0.0) - surface
  expect dent > 80.0
  rest(edit starter, 90)
  expect starter.air.surface_at(0.0) - surface < dent / 3.0
  expect starter.gas.trapped() > trapped * 95 / 100
}

test "an old batch caves in, and stays down" {
  var starter = aged(13, seed: each(1, 2, 3))
  rest(edit starter, 60)
  (surface, trapped) = (starter.air.surface_at(0.0), starter.gas.trapped())
  prod(edit starter)
  rest(edit starter, 180)
  expect starter.air.surface_at(0.0) > surface + 60.0
  expect starter.gas.trapped() < trapped * 80 / 100
}

test "every flour springs back from a click, for as long as it's young" {
  set_time_limit(5m)
  var starter = fed(each(Flour.all), seed: each(1, 2, 3))
  leave_until(edit starter, each(0.98, 0.902))
  expect_a_bounce(edit starter, 0.0)
}

test "every flour springs back from a click that's near the glass" {
  set_time_limit(5m)
  var starter = fed(each(Flour.all))
  leave_until(edit starter, 0.95)
  expect_a_bounce(edit starter, each(-100.0, 100.0))
}

test "every flour springs back from a finger that's held down" {
  set_time_limit(5m)
  var starter = fed(each(Flour.all), seed: each(1, 2))
  leave_until(edit starter, 0.96)
  rest(edit starter, 60)
  surface = starter.air.surface_at(0.0)
  prod(edit starter)
  dent = starter.air.surface_at(0.0) - surface
  rest(edit starter, 180)
  expect dent > 80.0 and starter.air.surface_at(0.0) - surface < dent / 3.0
}

test "paste springs back as soon as it has been poured, even if no hours pass" {
  set_time_limit(5m)
  var starter = fed(:rye, seed: each(1..=4))
  expect_a_bounce(edit starter, 0.0)
}

test "every flour caves in at a click, as soon as it's sour" {
  set_time_limit(5m)
  (seed, x) = each((1, 0.0), (2, 0.0), (3, 100.0))
  var starter = fed(each(Flour.all), seed: seed)
  leave_until(edit starter, 0.36)
  rest(edit starter, 60)
  expect starter.culture.age() == :sour
  (level, trapped) = (starter.level(), starter.gas.trapped())
  expect dent_of_a_click(edit starter, x).left > 60.0
  expect starter.level() > level + 40.0
  expect starter.gas.trapped() < trapped * 80 / 100
}

test "a hand that only hovers touches nothing, and goes away" {
  var starter = aged(5)
  rest(edit starter, 60)
  escaped = starter.gas.escaped
  starter.hand.aim_at(Point(0.0, -50.0))
  rest(edit starter, 90)
  expect -500.0 < starter.hand.tip.y < starter.level() - tool_radius
  rest(edit starter, 240)
  expect starter.gas.escaped == escaped and starter.paste.lid.angle < 0.01
}

test "a hand that's only moved across a caved-in batch lets no gas out" {
  set_time_limit(5m)
  (hours, seed, x) = each((11, 2, 108.0), (12, 3, -108.0))
  var starter = aged(hours, seed: seed), referee = Referee {}
  starter.hand.aim_at(Point(x, -150.0))
  click(edit starter)
  while starter.hand.is_pushing() { starter.step(0.0) }
  rest(edit starter, 60)
  for moment in 0..160 {
    starter.hand.aim_at(Point(if moment / 40 % 2 == 0 { -x } else { x }, -150.0))
    referee.step(edit starter, 0.0)
  }

  expect referee.opened == 0 and referee.spared > 0
}

test "the quickest click is still a whole poke" {
  var starter = aged(1)
  starter.hand.aim_at(Point(each(-900.0, 0.0, 900.0), -590.0))
  click(edit starter)
  rest(edit starter, 50)
  expect jar.holds(starter.hand.tip) and starter.hand.tip.y > -150.0
  rest(edit starter, 60)
  expect starter.hand.tip.y < -200.0
}

test "stirring knocks a lively batch back, and keeps it in the jar" {
  var starter = aged(6)
  trapped = starter.gas.trapped()
  drag(edit starter, :spoon, circling, 6)
  rest(edit starter, 150)
  expect starter.gas.trapped() < trapped / 2 and starter.rise() < 1.5
  expect starter.paste.spilled() < 20
}
