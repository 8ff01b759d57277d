// The walls between pockets, and the skin between a pocket and the air: how far each is stretched,
// and how much it can stand.
import ./gas { Gas, Wall }
import ./parcel { Parcel }
import ./paste { Paste }
import ./rules

// Pockets that are further apart than this have a lump of paste between them, and not a wall.
pub const widest_gap = 2.0

// Every wall in the paste.
pub fn find(paste: Paste, gluten: F64) -> List<Wall> {
  // No wall is made up.
  claim every wall in result {
    paste.strands.any(strand => strand.first == wall.first and strand.second == wall.second)
      and rules.are_touching(paste.parcels, wall.first, wall.second)
      and between(paste.parcels, wall.first, wall.second, gluten) == wall
  }

  // None is missed.
  claim every strand in paste.strands {
    if rules.are_touching(paste.parcels, strand.first, strand.second) {
      result.any(wall => wall.first == strand.first and wall.second == strand.second)
    }
  }

  var found = List<Wall>()
  for strand in paste.strands {
    if between(paste.parcels, strand.first, strand.second, gluten) is some(wall) {
      found.push(wall)
    }
  }

  found
}

pub fn between(parcels: [Parcel], first: Int, second: Int, gluten: F64) -> Wall? {
  if first == second or not share_a_wall(parcels[first], parcels[second]) { return none }
  stretch = stretch_of(parcels[first], parcels[second])
  strength = (4.5 + 9.0 * gluten) * luck(first + second)
  Wall { first, second, stretch: hundredths(stretch), strength: hundredths(strength) }
}

fn share_a_wall(first: Parcel, second: Parcel) -> Bool {
  first.hollow > 0.0 and second.hollow > 0.0 and first.gap_to(second) < widest_gap
}

// A wall is about as wide as the smaller pocket, and spreads as the two are pressed together.
fn stretch_of(first: Parcel, second: Parcel) -> F64 {
  min(first.hollow, second.hollow)
    + min(-first.gap_to(second), 1.0)
    + min(first.strain, second.strain)
}

// Whether a pocket at the surface has outgrown its skin.
pub fn bursts(parcel: Parcel, pocket: Int, gluten: F64) -> Bool {
  parcel.is_exposed and parcel.hollow > skin_strength(pocket, gluten)
}

// The radius of the largest pocket that a skin can hold.
pub fn skin_strength(pocket: Int, gluten: F64) -> F64 { (2.0 + 26.0 * gluten) * luck(pocket) }

// Paste is never mixed evenly, so some of it is nearly twice as tough as the rest.
fn luck(place: Int) -> F64 { 0.8 + F64(place * 37 % 71) / 100.0 }

fn hundredths(amount: F64) -> Int { (amount * 100.0).to_int_clamped(0, 100_000) }

// One pocket has gone into another, which then held `units`.
pub data Join { emptied: Int, filled: Int, units: Int }

// Joins the pockets whose walls have failed, and returns those joins in order.
pub fn give_way(edit gas: Gas, walls: [Wall]) -> List<Join> {
  claim gas.pockets.size == old gas.pockets.size
  claim every pocket, units in gas.pockets {
    units == rules.after_joins(old gas.pockets, walls, pocket)
  }

  // No failed wall is left standing between two pockets.
  claim every wall in walls {
    wall.stretch <= wall.strength
      or gas.pockets.get(wall.first) == 0
      or gas.pockets.get(wall.second) == 0
  }

  // A pocket is never split, and none appears from nowhere.
  claim every pocket, held in old gas.pockets {
    gas.pockets[pocket] == 0 or 0 < held <= gas.pockets[pocket]
  }

  // A pocket whose walls all hold stays as it was.
  claim every pocket, held in old gas.pockets {
    gas.pockets[pocket] == held
      or walls.any(wall => wall.borders(pocket) and wall.stretch > wall.strength)
  }

  claim gas.made == old gas.made and gas.dissolved == old gas.dissolved
  claim gas.escaped == old gas.escaped

  var joins = List<Join>()
  for wall in walls {
    if not gas.join(wall) { continue }
    (emptied, filled) = if gas.pockets[wall.first] == 0 {
      (wall.first, wall.second)
    } else {
      (wall.second, wall.first)
    }

    joins.push(Join { emptied, filled, units: gas.pockets[filled] })
  }

  joins
}
