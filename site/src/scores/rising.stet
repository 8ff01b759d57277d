// Only a batch that has reached the rim on its own gas earns the deeds for letting it rise.
import ../jar
import ../starter { Starter, flat_depth }

// It takes about this many units of gas to hold the paste up at the rim, and more for each parcel
// that's been spilled.
const gas_at_the_rim = 16_000
const gas_for_a_spill = 30

pub type Rising { has_reached_rim: Bool = false }

pub fn Rising.new() -> Rising { Rising {} }

pub fn Rising.after_tick(self, starter: Starter) -> Rising {
  // A batch has reached the rim from when it's first there on its own gas, until it's fed.
  spec is_held_up = starter.gas.trapped() >= 16_000 + 30 * starter.paste.spilled()
  claim result.has_reached_rim
    == (not starter.is_being_fed()
      and (@has_reached_rim or (is_held_up and starter.level() <= -372.0)))

  has_reached_rim = not starter.is_being_fed() and (@has_reached_rim or is_held_at_the_rim(starter))
  Rising { has_reached_rim }
}

// Throwing can get paste to the rim too, but it adds no gas.
fn is_held_at_the_rim(starter: Starter) -> Bool {
  starter.gas.trapped() >= gas_at_the_rim + gas_for_a_spill * starter.paste.spilled()
    and starter.level() <= jar.rim
}

pub fn Rising.earns_the_lift(self, starter: Starter) -> Bool {
  claim result == (@has_reached_rim and starter.is_lifting_lid())

  @has_reached_rim and starter.is_lifting_lid()
}

pub fn Rising.earns_the_creep(self, starter: Starter) -> Bool {
  claim result == (@has_reached_rim and max(starter.smears.left, starter.smears.right) > -177.0)

  @has_reached_rim and max(starter.smears.left, starter.smears.right) > jar.floor - flat_depth
}
