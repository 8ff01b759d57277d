// Strands of gluten tie each parcel to its neighbors. Strong ones remember the shape of the paste,
// and pull it back. Weak ones let go, and it flows.
import ./parcel { Parcel }

// Parcels stick together once the gap between them is smaller than this.
const reach = 3.0

const firmness = 22_000.0
const viscosity = 42.0
const stickiness = 190.0

// `grip` runs from 0 to 1. It builds while a strand rests, and slips while it's stretched. `pull`
// is the force that the strand has for each unit of stretch.
pub data Strand { first: Int, second: Int, grip: F64 = 0.0, pull: F64 = 0.0 }

// Lets strands tighten, slip or snap. Runny paste gets no grip, or it would set in a heap.
pub fn age(edit strands: List<Strand>, parcels: [Parcel], freshness: F64, seconds: F64) {
  spring = freshness.powi(3)
  slip = 0.02 + 1.4 * (1.0 - freshness).powi(2)
  longest = reach + 70.0 * spring
  for edit strand in strands {
    gap = parcels[strand.first].gap_to(parcels[strand.second])
    change = if gap < 1.0 { 0.15 } else { -slip * min(gap, 6.0) }
    strand.grip = if gap > longest { 0.0 } else { (strand.grip + change * seconds).clamp(0.0, 1.0) }
    if parcels[strand.first].is_runny or parcels[strand.second].is_runny { strand.grip = 0.0 }
    strand.pull = 1500.0 * spring * strand.grip + (if gap < reach { stickiness } else { 0.0 })
  }

  strands.retain(strand => strand.pull > 0.0)
}

// Ties together the parcels that have come within reach of each other.
pub fn tie(edit strands: List<Strand>, parcels: [Parcel]) {
  var partners = List.filled(parcels.size, List<Int>())
  for strand in strands { partners[strand.first].push(strand.second) }

  // Going from top to bottom, the search for a parcel's neighbors can stop at the first one that's
  // wholly below it.
  tops = parcels.map(parcel => parcel.at.y - parcel.radius)
  order = List.filled_by(parcels.size, i => i).sorted_by(i => tops[i])
  for place, upper in order {
    parcel = parcels[upper]
    for lower in order[place + 1..] {
      if tops[lower] > parcel.at.y + parcel.radius + reach { break }
      if parcel.gap_to(parcels[lower]) >= reach { continue }
      (first, second) = (min(upper, lower), max(upper, lower))
      if not partners[first].has(second) { strands.push(Strand { first, second }) }
    }
  }
}

// Pushes apart parcels that overlap, pulls together those that have parted, and evens out their
// speeds. This is the hottest loop in the page, so it works on plain numbers.
pub fn tug(strands: [Strand], edit parcels: [Parcel], seconds: F64) {
  drag = viscosity * seconds
  for strand in strands {
    first = parcels[strand.first]
    second = parcels[strand.second]
    across = second.at.x - first.at.x
    down = second.at.y - first.at.y
    distance = (across * across + down * down).sqrt() + 0.001
    gap = distance - first.radius - second.radius
    force = gap.clamp(-5.0, 8.0) * (if gap < 0.0 { firmness } else { strand.pull })
    along = force * seconds / distance
    kick_x = across * along + (second.velocity.x - first.velocity.x) * drag
    kick_y = down * along + (second.velocity.y - first.velocity.y) * drag

    parcels[strand.first].velocity.x += kick_x
    parcels[strand.first].velocity.y += kick_y
    parcels[strand.second].velocity.x -= kick_x
    parcels[strand.second].velocity.y -= kick_y
  }
}
