// The paste is made of equal parcels. Each is a soft disc, which swells if it has a pocket of gas
// in it.
import math { pi }
import ./jar
import ./point { Point }

pub const bare_radius = 4.0

// A pocket with more paste than this over it is buried.
pub const thickest_skin = 10.0

// The area that a unit of gas takes up.
const unit_area = 3.3

const gravity = 420.0
const top_speed = 700.0
const falling_speed = 420.0

// Past this x, the air slows flung paste, so that it lands within the map that it's drawn from. A
// hard stop would line the parcels up, one on top of another. Paste that only rises over the rim
// seldom hangs out this far.
const free_flight = 260.0
const air_drag = 14.0

// `hollow` is the radius of the pocket, which follows the count of its gas after a short lag.
// `strain` is the extra stretch that the player is putting on its walls.
// `is_exposed` says whether the parcel was next to the open air when that was last mapped.
// `drains_into` is the pocket that this one has joined, for as long as it takes to shrink away.
// `is_runny` is true of fresh paste until its pour is over.
pub data Parcel {
  at: Point,
  velocity: Point = Point {},
  hollow: F64 = 0.0,
  radius: F64 = bare_radius,
  strain: F64 = 0.0,
  is_exposed: Bool = false,
  drains_into: Int? = none,
  is_runny: Bool = false,
}

pub fn pocket_radius(units: Int) -> F64 { (F64(units) * unit_area / pi).sqrt() }

// Swells or shrinks toward the size that `units` of gas need.
pub fn Parcel.fit(edit self, units: Int, seconds: F64) {
  @resize(@hollow + (pocket_radius(units) - @hollow).clamp(-45.0 * seconds, 30.0 * seconds))
  if units > 0 or @hollow == 0.0 { @drains_into = none }
}

// Shrinks an emptied pocket at the pace that has it gone in `seconds_left`, whatever its size. It
// shrinks where it is, since a pocket that it had just joined may have been thrown away.
pub fn Parcel.deflate(edit self, seconds_left: F64, seconds: F64) {
  @resize(@hollow * max(0.0, 1.0 - seconds / seconds_left))
  @drains_into = none
}

// The paste keeps its area, so it stretches thinner round a larger pocket.
fn Parcel.resize(edit self, hollow: F64) {
  @hollow = hollow
  @radius = (hollow * hollow + bare_radius * bare_radius).sqrt()
}

pub fn Parcel.gap_to(self, other: Parcel) -> F64 { @at.distance(other.at) - @radius - other.radius }

pub fn Parcel.fall(edit self, seconds: F64) {
  @velocity.x = @velocity.x.clamp(-top_speed, top_speed)
  @velocity.y = (@velocity.y + gravity * seconds).clamp(-top_speed, falling_speed)
  if @at.x.abs() > free_flight { @velocity.x *= 1.0 - air_drag * seconds }
  @at.x += @velocity.x * seconds
  @at.y += @velocity.y * seconds
}

// Keeps the parcel out of the glass and the counter, and makes it stick to them.
pub fn Parcel.cling(edit self, seconds: F64) {
  clearance = jar.clearance(@at)
  gap = clearance.distance - @radius
  if @at.x.abs() > jar.half_width and gap < 60.0 { @creep(clearance.direction, seconds) }
  if gap > 4.0 { return }

  @velocity *= 1.0 - 45.0 * seconds
  if gap > 0.0 {
    // The pull fades out at the edge of its range, or a parcel that's held there would chatter.
    @velocity -= clearance.direction * (1500.0 * min(gap, 4.0 - gap) * seconds)
  } else {
    @at -= clearance.direction * gap
    @velocity -= clearance.direction * min(0.0, @velocity.dot(clearance.direction))
  }
}

// Paste that has gone over the rim curls in toward the glass, and is in no hurry.
fn Parcel.creep(edit self, outward: Point, seconds: F64) {
  @velocity = (@velocity - outward * (330.0 * seconds)) * (1.0 - 5.0 * seconds)
}
