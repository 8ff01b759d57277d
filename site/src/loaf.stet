// A baked loaf, and the verdict on it.
import json { Json }
import ./culture { Age, Flour }
import ./paste { parcel_count }

pub table Verdict | title: Str     | advice: Str {
  brick           | "Brick"        | "Hardly any gas went in."
  pancake         | "Sour pancake" | "Acid had eaten its walls. Bake sooner."
  mouse_hole      | "Mouse hole"   | "Its pockets ran together. Age does that, and so does bothering."
  prize           | "Prize loaf"   | "Ripe, and full of gas."
  good            | "Good loaf"    | "A prize takes a ripe batch and 12,000 units."
  dense           | "Dense loaf"   | "It needed more gas."
}

// No jar breaks these limits, since a whole feed is worth 40,000 units. They turn away a saved loaf
// that has been damaged.
pub type Holes = List<Int> where it.size <= parcel_count and it.all(units => 0 < units <= 1_000_000)
pub type Hours = F64 where it >= 0.0

// `flour`, `age` and `hours` are the batch's when it was baked. `holes` has the gas in each hole.
// No other file can write these, and nothing here does, so a loaf never changes.
pub type Loaf {
  pub readonly flour: Flour,
  pub readonly age: Age,
  pub readonly hours: Hours,
  pub readonly holes: Holes,
}

pub Loaf is Json

pub fn Loaf.new(flour: Flour, age: Age, hours: Hours, take holes: Holes) -> Loaf {
  Loaf { flour, age, hours, holes }
}

pub fn Loaf.gas(self) -> Int { @holes.sum() }

// This is 0 for a loaf that has no holes.
pub fn Loaf.largest_hole(self) -> Int {
  claim if @holes.is_empty() { result == 0 } else { @holes.has(result) }
  claim every units in @holes { units <= result }

  @holes.max() else 0
}

pub fn Loaf.verdict(self) -> Verdict {
  spec total = @holes.sum()
  spec is_sound = total >= 3000 and @age != :sour
  spec is_even = is_sound and every units in @holes { 5 * units < total }
  spec is_at_its_best = @age == :ripe and total >= 12_000
  claim (result == :brick) == (total < 3000)
  claim (result == :pancake) == (total >= 3000 and @age == :sour)
  claim (result == :mouse_hole) == (is_sound and not is_even)
  claim (result == :prize) == (is_even and is_at_its_best)
  claim (result == :good) == (is_even and not is_at_its_best and total >= 8000)
  claim (result == :dense) == (is_even and total < 8000)

  gas = @gas()
  if gas < 3000 { return :brick }
  if @age == :sour { return :pancake }
  if 5 * @largest_hole() >= gas { return :mouse_hole }
  if @age == :ripe and gas >= 12_000 { return :prize }
  if gas >= 8000 { :good } else { :dense }
}
