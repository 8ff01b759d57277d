// The living side of the starter: yeast eats flour and makes gas, and the acid that builds up as it
// does so rots the gluten.

// The units of gas that a whole jar of fresh flour is worth.
pub const gas_in_a_meal = 40_000.0

// `gluten` is the strength of its fresh walls, and `vigor` is how fast yeast works on it.
pub table Flour | label: Str  | gluten: F64 | vigor: F64 {
  white         | "White"     | 1.0         | 1.0
  wholemeal     | "Wholemeal" | 0.85        | 1.15
  rye           | "Rye"       | 0.65        | 1.3
}

// `pace` is how fast everything lives, and `solubility` is how many units can stay dissolved.
pub table Warmth | label: Str | pace: F64 | solubility: Int {
  cool           | "Cool"     | 0.55      | 3200
  mild           | "Mild"     | 1.0       | 1600
  warm           | "Warm"     | 1.5       | 1000
}

pub type Age = young | lively | ripe | sour

// `food`, `yeast` and `freshness` each run from 0 to 1. `hours` counts from the last feed.
pub data Culture {
  flour: Flour = :white,
  hours: F64 = 0.0,
  food: F64 = 1.0,
  yeast: F64 = 0.25,
  freshness: F64 = 1.0,
  unfinished_unit: F64 = 0.0,
}

// Some yeast always sleeps through a famine, so a neglected starter can be brought back.
const dormant_yeast = 0.06

// Lives for a short while, and returns the whole units of gas that were finished in that time.
pub fn Culture.ferment(edit self, hours: F64, warmth: Warmth) -> Size {
  time = hours * warmth.pace * @flour.vigor
  appetite = @food / (@food + 0.25)
  eaten = min(@food, 0.17 * @yeast * appetite * time)
  births = 0.55 * appetite * (1.0 - @yeast)
  deaths = 0.06 * (1.0 - appetite)

  @hours += hours
  @food -= eaten
  @yeast = (@yeast + @yeast * (births - deaths) * time).clamp(dormant_yeast, 1.0)
  @freshness *= (-0.21 * (1.0 - @food) * time).exp()

  gas = @unfinished_unit + eaten * gas_in_a_meal
  @unfinished_unit = gas - gas.floor()
  gas.floor().to_int_clamped(0, 1_000_000)
}

// A feed thins the yeast out, so the more there was, the sooner the next batch gets going.
pub fn Culture.feed(edit self, flour: Flour) {
  self = Culture { flour, yeast: max(dormant_yeast, @yeast * 0.45) }
}

// How much the paste can stand, from 0 to 1.
pub fn Culture.gluten(self) -> F64 { @flour.gluten * @freshness }

pub fn Culture.age(self) -> Age {
  if @freshness > 0.9 { return :young }
  if @freshness > 0.55 { return :lively }
  if @freshness > 0.36 { :ripe } else { :sour }
}
