// Baking, which is a feed whose discard goes to the oven.
import ./culture { Flour }
import ./jar
import ./loaf { Loaf }
import ./rules
import ./starter { Starter }

// Feeds the jar with `flour`, and bakes what that throws away. It does nothing during a pour.
pub fn bake(edit starter: Starter, flour: Flour) -> Loaf? {
  // The jar and its count end up exactly as a feed would leave them.
  claim identical(starter, rules.fed(old starter, flour))
  claim (result is none) == old starter.is_being_fed()

  // The holes are the discard's pockets, apart from spills, one for one and unit for unit. So the
  // gas that's knocked out of the paste that stays makes no hole.
  claim if result is some(loaf) {
    discard = (old starter).paste.discard()
    loaf.holes == rules.baked_pockets(old starter, discard, starter.gas.pockets.size)
  }

  // The loaf has no more gas than was trapped, and all of it has escaped.
  claim if result is some(loaf) {
    loaf.holes.sum() <= old starter.gas.pockets.sum()
      and starter.gas.escaped >= old starter.gas.escaped + loaf.holes.sum()
  }

  // The loaf is of the old batch, whatever the jar is fed with.
  claim if result is some(loaf) {
    loaf.flour == old starter.culture.flour
      and loaf.age == old starter.culture.age()
      and identical(loaf.hours, old starter.culture.hours)
  }

  if starter.is_being_fed() { return none }
  batch = starter.culture
  loaf = Loaf(batch.flour, batch.age(), batch.hours, holes_of(starter))
  starter.feed(flour)
  loaf
}

fn holes_of(batch: Starter) -> List<Int> {
  claim result.sum() <= batch.gas.pockets.sum()

  discard = batch.paste.discard()
  var holes = List<Int>()
  for pocket, units in batch.gas.pockets {
    if units > 0 and discard.has(pocket) and not jar.is_spilled(batch.paste.parcels[pocket].at) {
      holes.push(units)
    }
  }

  holes
}
