// The part of the hand that goes into the paste, and what it does there.
import ./parcel { Parcel, thickest_skin }
import ./point { Point }

pub const finger_radius = 19.0

// The line down the middle of the finger. `depth` is how far it has been pushed into the paste.
pub data Probe { tip: Point, base: Point, velocity: Point, depth: F64 }

// How far the parcel is from the finger's skin. It's negative if the finger is squashing it.
pub fn Probe.gap_to(self, parcel: Parcel) -> F64 {
  parcel.at.distance(parcel.at.nearest_on(@tip, @base)) - finger_radius - parcel.radius
}

// Shoves parcels out of the way, and drags along those that stick.
pub fn Probe.shove(self, edit parcels: [Parcel], seconds: F64) {
  for i in 0..parcels.size {
    if parcels[i].at.y - parcels[i].radius > @tip.y + finger_radius + 3.0 { continue }
    gap = @gap_to(parcels[i])
    if gap > 3.0 { continue }
    edit parcel = parcels[i]
    outward = parcel.at - parcel.at.nearest_on(@tip, @base)
    parcel.velocity += (@velocity - parcel.velocity) * (45.0 * seconds)
    parcel.velocity += outward.limited_to(1.0) * (16_000.0 * (-gap).clamp(0.0, 5.0) * seconds)
  }
}

// Tough paste has a taut skin, so a finger draws a wide dimple down with it.
pub fn Probe.dimple(self, edit parcels: [Parcel], gluten: F64, seconds: F64) {
  pull = 45.0 * @depth * gluten.powi(3)
  for edit parcel in parcels {
    parcel.velocity.y += pull * (1.0 - @gap_to(parcel) / 75.0).clamp(0.0, 1.0) * seconds
  }
}

// Strained pockets squeeze toward the hole that this has made, and push the paste back behind them.
pub fn Probe.draw_gas(self, edit parcels: [Parcel], seconds: F64) {
  var recoil = Point {}, strained = 0.0
  for i in 0..parcels.size {
    if parcels[i].strain == 0.0 { continue }
    strained += 1.0
    if parcels[i].hollow == 0.0 { continue }
    edit parcel = parcels[i]
    inward = (parcel.at.nearest_on(@tip, @base) - parcel.at).limited_to(1.0)
    kick = inward * (150.0 * parcel.hollow * min(parcel.strain, 8.0) * seconds)
    parcel.velocity += kick
    recoil += kick
  }

  share = recoil / max(strained, 1.0)
  for i in 0..parcels.size {
    if parcels[i].strain > 0.0 { parcels[i].velocity -= share }
  }
}

// The extra stretch on a parcel's walls. Strong gluten spreads the load, and weak gluten can't.
pub fn Probe.strain_on(self, parcel: Parcel, gluten: F64) -> F64 {
  30.0 * (1.0 - gluten).powi(3) * (1.0 - @gap_to(parcel) / 150.0).clamp(0.0, 1.0)
}

// Whether this opens the parcel's pocket to the air. A small pocket in tough paste only dents.
pub fn Probe.opens(self, parcel: Parcel, gluten: F64) -> Bool {
  parcel.is_exposed and @gap_to(parcel) < thickest_skin and parcel.hollow > 20.0 * gluten * gluten
}
