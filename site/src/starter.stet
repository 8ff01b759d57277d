// A jar of starter: its culture, its paste and its gas, and how they move on together.
import random { Rng }
import ./air { Air }
import ./culture { Culture, Warmth }
import ./foam
import ./gas { Gas }
import ./jar
import ./paste { Paste, parcel_count, tick }

// How deep the paste is when it has no gas in it. The rubber band round the jar marks this.
pub const flat_depth = 163.0

pub data Starter {
  culture: Culture = Culture {},
  warmth: Warmth = :mild,
  gas: Gas,
  paste: Paste,
  air: Air,
  rng: Rng,
}

pub fn Starter.new(seed: Int) -> Starter {
  var rng = random.new(seed)
  paste = Paste(edit rng)
  air = Air(paste.parcels)
  Starter { gas: Gas(parcel_count), paste, air, rng }
}

// Moves on by one tick, in which `hours` pass for the yeast.
pub fn Starter.step(edit self, hours: F64) {
  @ferment(hours)
  for pocket, edit parcel in @paste.parcels { parcel.fit(@gas.pockets[pocket], tick) }
  @paste.flow(@culture.gluten())
  @air = Air(@paste.parcels)
  for edit parcel in @paste.parcels { parcel.is_exposed = @air.touches(parcel) }
}

// Gas that the paste can't keep dissolved comes out in pockets, and a little seeps away.
fn Starter.ferment(edit self, hours: F64) {
  @gas.make(@culture.ferment(hours, @warmth))
  surplus = F64(max(0, @gas.dissolved - @warmth.solubility)) * min(1.0, 4.0 * hours)
  room = 1.0 - F64(@gas.pocket_count()) / 420.0
  foam.seed(edit @gas, @paste.parcels, foam.whole(surplus * 0.05 * room, edit @rng), edit @rng)
  foam.swell(edit @gas, @paste.parcels, surplus, edit @rng)
  @gas.fizz(foam.whole(F64(@gas.dissolved) * 0.12 * hours, edit @rng))
}

// The y of the top of the paste, averaged across the jar.
pub fn Starter.level(self) -> F64 {
  List.filled_by(13, i => @air.surface_at(F64(i - 6) * 20.0)).sum() / 13.0
}

// The depth of the paste, where 1 is flat and 2 has doubled.
pub fn Starter.rise(self) -> F64 { (jar.floor - @level()) / flat_depth }
