// Baking, which is a feed whose discard goes to the oven.
import ./culture { Flour }
import ./jar
import ./loaf { Loaf }
import ./rules
import ./starter { Starter }

// Feeds the jar with `flour`, and bakes what that throws away. It does nothing during a pour.
pub fn bake(edit starter: Starter, flour: Flour) -> Loaf? {
  // The jar and its count end up exactly as a feed would leave them.
  claim identical(starter, rules.fed(old starter, flour))
  claim (result is none) == old starter.is_being_fed()

  // The holes are the pockets that left the jar, apart from spills, one for one and unit for unit.
  claim if result is some(loaf) {
    loaf.holes == rules.baked_pockets(old starter, starter, starter.gas.pockets.size)
  }

  // No gas is both in the loaf and still in the jar, and all that's in the loaf has escaped.
  claim if result is some(loaf) {
    loaf.holes.sum() + starter.gas.pockets.sum() <= old starter.gas.pockets.sum()
      and starter.gas.escaped >= old starter.gas.escaped + loaf.holes.sum()
  }

  // The loaf is of the old batch, whatever the jar is fed with.
  claim if result is some(loaf) {
    loaf.flour == old starter.culture.flour
      and loaf.age == old starter.culture.age()
      and identical(loaf.hours, old starter.culture.hours)
  }

  if starter.is_being_fed() { return none }
  batch = copy starter
  starter.feed(flour)
  holes = holes_of(batch, starter.gas.pockets)
  Loaf(batch.culture.flour, batch.culture.age(), batch.culture.hours, holes)
}

// `kept` has the gas that the feed left in each of the batch's pockets.
fn holes_of(batch: Starter, kept: [Int]) -> List<Int> {
  var holes = List<Int>()
  for pocket, units in batch.gas.pockets {
    if units > 0 and kept[pocket] == 0 and not jar.is_spilled(batch.paste.parcels[pocket].at) {
      holes.push(units)
    }
  }

  holes
}
