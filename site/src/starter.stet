// A jar of starter: its culture, its paste and its gas, and how they move on together.
import random { Rng }
import ./air { Air }
import ./culture { Culture, Warmth }
import ./foam
import ./gas { Gas }
import ./jar
import ./paste { Paste, parcel_count, tick }
import ./point { Point }
import ./smears { Smears }
import ./walls

// How deep the paste is when it has no gas in it. The rubber band round the jar marks this.
pub const flat_depth = 163.0

// Something that the player should see or hear.
pub type Event = joined(units: Int) | vented(at: Point, units: Int)

// `events` has what happened in the latest tick.
pub data Starter {
  culture: Culture = Culture {},
  warmth: Warmth = :mild,
  gas: Gas,
  paste: Paste,
  air: Air,
  rng: Rng,
  smears: Smears = Smears(),
  events: List<Event> = [],
}

pub fn Starter.new(seed: Int) -> Starter {
  var rng = random.new(seed)
  paste = Paste(edit rng)
  air = Air(paste.parcels)
  Starter { gas: Gas(parcel_count), paste, air, rng }
}

// Moves on by one tick, in which `hours` pass for the yeast.
pub fn Starter.step(edit self, hours: F64) {
  @events.clear()
  @ferment(hours)
  @join_pockets()
  @burst_skins()
  for pocket, edit parcel in @paste.parcels { parcel.fit(@gas.pockets[pocket], tick) }
  @paste.flow(@culture.gluten(), hours)
  @air = Air(@paste.parcels)
  for edit parcel in @paste.parcels { parcel.is_exposed = @air.touches(parcel) }
  @smears.spread(@paste.parcels, @air)
}

// Gas that the paste can't keep dissolved comes out in pockets. As the gluten rots, gas leaks back
// out of them and seeps away.
fn Starter.ferment(edit self, hours: F64) {
  @gas.make(@culture.ferment(hours, @warmth))
  surplus = F64(max(0, @gas.dissolved - @warmth.solubility)) * min(1.0, 4.0 * hours)
  room = 1.0 - F64(@gas.pocket_count()) / 420.0
  foam.seed(edit @gas, @paste.parcels, foam.whole(surplus * 0.05 * room, edit @rng), edit @rng)
  foam.swell(edit @gas, @paste.parcels, surplus, edit @rng)
  porosity = (1.0 - @culture.gluten()).powi(3)
  foam.leak(edit @gas, (0.01 + 0.25 * porosity) * hours, edit @rng)
  @gas.fizz(foam.whole(F64(@gas.dissolved) * (0.12 + 5.0 * porosity) * hours, edit @rng))
}

fn Starter.join_pockets(edit self) {
  for wall in walls.give_way(edit @gas, walls.find(@paste, @culture.gluten())) {
    emptied = if @gas.pockets[wall.first] == 0 { wall.first } else { wall.second }
    filled = wall.first + wall.second - emptied
    @paste.parcels[emptied].drains_into = filled
    @events.push(:joined(@gas.pockets[filled]))
  }
}

fn Starter.burst_skins(edit self) {
  gluten = @culture.gluten()
  @vent(List.filled_by(@paste.parcels.size, i => walls.bursts(@paste.parcels[i], i, gluten)))
}

fn Starter.vent(edit self, is_open: [Bool]) {
  for pocket, units in @gas.pockets {
    if is_open[pocket] and units > 0 { @events.push(:vented(@paste.parcels[pocket].at, units)) }
  }

  @gas.vent(is_open)
}

// The y of the top of the paste, averaged across the jar.
pub fn Starter.level(self) -> F64 {
  List.filled_by(13, i => @air.surface_at(F64(i - 6) * 20.0)).sum() / 13.0
}

// The depth of the paste, where 1 is flat and 2 has doubled.
pub fn Starter.rise(self) -> F64 { (jar.floor - @level()) / flat_depth }
