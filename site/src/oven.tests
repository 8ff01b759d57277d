import ./batches { circling, drag, finish_pouring, left_until, rest }
import ./kitchen { under_way }
import ./loaf { Verdict }
import ./notebook { Deed, Notebook }
import ./paste { tick }

// The gas in each pocket that a bake threw away, by where it was, and in each that it knocked back.
data Fates {
  inside: List<Int> = [],
  above: List<Int> = [],
  spilled: List<Int> = [],
  knocked_back: List<Int> = [],
}

// This goes by which parcels were moved, and not by the count of gas.
fn fates_between(before: Starter, after: Starter) -> Fates {
  var fates = Fates {}
  for pocket, units in before.gas.pockets {
    at = before.paste.parcels[pocket].at
    if units == 0 { continue }
    if after.paste.parcels[pocket].at == at {
      fates.knocked_back.push(units)
    } else if at.y <= -372.0 {
      fates.above.push(units)
    } else if at.x.abs() >= 155.0 {
      fates.spilled.push(units)
    } else {
      fates.inside.push(units)
    }
  }

  fates
}

test "a batch that's left alone bakes into the loaf for its hour, and the count follows" {
  set_time_limit(5m)
  (hours, verdict, least, most) = each(
    (3, Verdict.brick, 2200, 2600),
    (5, Verdict.dense, 5600, 6600),
    (7, Verdict.good, 9900, 11_600),
    (10, Verdict.prize, 12_900, 16_400),
    (14, Verdict.pancake, 9500, 11_800),
  )

  // The ranges are from twelve jars. The first two here are a little flatter and fuller than those.
  (seed, percent_outside) = each((1, 3), (2, 3), (3, 0))
  before = left_until(hours, seed: seed)
  var starter = copy before
  loaf = bake(edit starter, :rye) else panic("no loaf")
  expect loaf.verdict() == verdict
  expect least * (100 - percent_outside) <= 100 * loaf.gas() <= most * (100 + percent_outside)
  expect loaf.flour == :white and loaf.hours.is_near(F64(hours), 0.001)
  expect starter.culture.flour == :rye and starter.paste.spilled() == 0
  if hours == 3 { expect 95 <= loaf.holes.size <= 120 }

  fates = fates_between(before, starter)
  expect loaf.holes.sorted() == (fates.inside + fates.above).sorted()
  if hours <= 7 { expect fates.spilled.is_empty() }
  if hours == 10 { expect not fates.above.is_empty() }
  if hours == 14 { expect not fates.spilled.is_empty() }

  (was, now) = (before.gas, starter.gas)
  unbaked = fates.spilled + fates.knocked_back
  gone = loaf.gas() + unbaked.sum()
  expect not fates.knocked_back.is_empty() and now.trapped() == 0
  expect was.trapped() - now.trapped() == gone and now.made == was.made
  expect was.pocket_count() - now.pocket_count() == loaf.holes.size + unbaked.size
  expect now.escaped - was.escaped == gone + was.dissolved - now.dissolved
}

test "a ripe batch that's stirred hard is a brick of a few hundred units" {
  set_time_limit(5m)
  var gas = 0
  for seed in 1..=3 {
    var starter = left_until(10, seed: seed)
    drag(edit starter, :spoon, circling, 8)
    loaf = bake(edit starter, :white) else panic("no loaf")
    expect loaf.verdict() == :brick
    gas += loaf.gas()
  }

  // What's left varies, from next to nothing to about a thousand units.
  expect 200 < gas / 3 < 700
}

test "a bake does nothing during a pour, and one straight after it has no holes" {
  var starter = under_way(1)
  starter.feed(:rye)
  rest(edit starter, 200)
  (culture, gas) = (starter.culture, copy starter.gas)
  expect bake(edit starter, :white) is none
  expect starter.culture == culture and starter.gas == gas
  rest(edit starter, 5)
  loaf = bake(edit starter, :white) else panic("no loaf")
  expect (loaf.flour, loaf.hours, loaf.verdict()) == (Flour.rye, 0.0, Verdict.brick)
  expect loaf.holes.is_empty()
}

test "later batches that are left alone are prize loaves too" {
  set_time_limit(5m)
  var starter = left_until(10, seed: each(1, 2))
  starter.feed(:white)
  for _ in 0..3 {
    finish_pouring(edit starter)
    while starter.culture.age() != :ripe { starter.step(0.4 * tick) }
    expect bake(edit starter, :white).map(loaf => loaf.verdict()) == Verdict.prize
  }
}

test "a ripe batch earns a prize if it's left alone, and can be thumped into a mouse hole" {
  set_time_limit(5m)
  (thumps, deed) = each((0, Deed.prize), (6, Deed.mouse_hole))
  var starter = left_until(10), notebook = Notebook()
  for _ in 0..thumps {
    starter.thump()
    rest(edit starter, 40)
  }

  notebook.note_bake(bake(edit starter, :white) else panic("no loaf"))
  expect notebook.done == Set.of([deed])
}

test "age alone can make a mouse hole, and its advice says so" {
  set_time_limit(5m)
  var starter = under_way(each(3, 6))
  starter.feed(:wholemeal)
  starter.warmth = :warm
  finish_pouring(edit starter)

  // This is the last of its ripe hours.
  while starter.culture.freshness > 0.37 { starter.step(0.4 * tick) }
  loaf = bake(edit starter, :white) else panic("no loaf")
  expect loaf.verdict() == :mouse_hole
  expect loaf.verdict().advice == "Its pockets ran together. Age does that, and so does bothering."
}
