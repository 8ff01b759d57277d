// What the rules say should happen to the pockets. These are only for claims, and are kept apart
// from the code that they judge.
import ./culture { Flour }
import ./gas { Wall }
import ./hand { Hand }
import ./parcel { Parcel }
import ./probe { Probe }
import ./starter { Starter }
import ./walls { skin_strength }

// There's a wall between two pockets if a strand ties their parcels, and this is true of them.
pub spec fn are_touching(parcels: [Parcel], first: Int, second: Int) -> Bool {
  one = parcels.get(first) else return false
  other = parcels.get(second) else return false
  first != second and one.hollow > 0.0 and other.hollow > 0.0 and one.gap_to(other) < 2.0
}

// What a pocket holds once each of the walls has had its turn. If a wall is stretched past its
// strength and still has gas on both sides, the larger pocket takes all of the smaller one's.
pub spec fn after_joins(pockets: [Int], found: [Wall], pocket: Int) -> Int {
  wall = found.last() else return pockets.get(pocket) else 0
  earlier = found[..found.size - 1]
  first = after_joins(pockets, earlier, wall.first)
  second = after_joins(pockets, earlier, wall.second)
  gives_way = wall.stretch > wall.strength and first > 0 and second > 0
  if gives_way and pocket == wall.first {
    return if first >= second { first + second } else { 0 }
  }

  if gives_way and pocket == wall.second {
    return if first < second { first + second } else { 0 }
  }

  after_joins(pockets, earlier, pocket)
}

// Only the gluten and a thump set the strength of walls and skins. The hand has no say in it.
pub spec fn toughness(gluten: F64, jolt: F64) -> F64 { gluten * (1.0 - 0.55 * jolt) }

// A pocket bursts by itself only at the surface, and only because of its size.
pub spec fn has_outgrown_skin(parcel: Parcel, pocket: Int, toughness: F64) -> Bool {
  parcel.is_exposed and parcel.hollow > skin_strength(pocket, toughness)
}

// The player is holding the hand down, or it's finishing a poke that they began.
pub spec fn is_pushed(hand: Hand) -> Bool { hand.is_down or hand.push_left > 0.0 }

// A tool opens a pocket at the surface that's within a skin's thickness of it. A spoon opens any,
// and a finger only one that's too large for its gluten.
pub spec fn is_opened(parcel: Parcel, probe: Probe, gluten: F64) -> Bool {
  is_torn = probe.tool == :spoon or parcel.hollow > 20.0 * gluten * gluten
  parcel.is_exposed and probe.gap_to(parcel) < 10.0 and is_torn
}

// Whether nothing has changed that decides if a pocket bursts or is opened.
pub spec fn have_kept_shape(before: [Parcel], after: [Parcel]) -> Bool {
  after.size == before.size and every i, parcel in before {
    identical(after[i], Parcel {
      ..parcel,
      strain: after[i].strain,
      drains_into: after[i].drains_into,
    })
  }
}

// The jar as a feed leaves it.
pub fn fed(starter: Starter, flour: Flour) -> Starter {
  var after = copy starter
  after.feed(flour)
  after
}

// The gas in each of the first `count` pockets that's in the discard. That leaves out
// spills, which are past the middle of the glass and below the rim.
pub spec fn baked_pockets(before: Starter, discard: [Int], count: Int) -> [Int] {
  if count <= 0 { return [] }
  earlier = baked_pockets(before, discard, count - 1)
  parcel = before.paste.parcels.get(count - 1) else return earlier
  units = before.gas.pockets.get(count - 1) else return earlier
  is_spill = parcel.at.y > -372.0 and not (parcel.at.x.abs() < 155.0)
  is_gone = units > 0 and discard.has(count - 1)
  if is_gone and not is_spill { earlier + [units] } else { earlier }
}
