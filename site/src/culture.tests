fn Culture.leave(edit self, hours: Int, warmth: Warmth = :mild) -> Int {
  var made = 0
  for _ in 0..hours * 60 { made += @ferment(1.0 / 60.0, warmth) }
  made
}

test "a batch goes from young to sour in half a day" {
  var culture = Culture {}, ages = List<Age>()
  for hours in [3, 4, 3, 3] {
    _ = culture.leave(hours)
    ages.push(culture.age())
  }

  expect ages == [:young, :lively, :ripe, :sour]
}

test "one meal makes the same gas in the end, whatever the flour and the warmth" {
  var culture = Culture { flour: each(Flour.white, Flour.wholemeal, Flour.rye) }
  expect 39_999 <= culture.leave(200, warmth: each(Warmth.cool, Warmth.warm)) <= 40_000
}

test "parts of a unit add up, however short the steps are" {
  var culture = Culture {}, made = 0
  for _ in 0..1000 { made += culture.ferment(0.00001, :mild) }

  // That's 0.17 × 0.25 × 0.8 of a meal an hour, for a hundredth of an hour, or 13.6 units.
  expect made == 13
}

test "warmth hurries the yeast" {
  var cool = Culture {}, warm = Culture {}
  expect warm.leave(4, warmth: :warm) > 3 * cool.leave(4, warmth: :cool)
}

test "a starved starter comes back, but more slowly than one that's fed when ripe" {
  var ripe = Culture {}, starved = Culture {}
  _ = ripe.leave(10)
  _ = starved.leave(500)
  ripe.feed(:white)
  starved.feed(:white)
  expect starved.age() == :young and starved.hours == 0.0
  expect ripe.leave(4) > 2 * starved.leave(4)
  expect starved.leave(20) > 30_000
}
