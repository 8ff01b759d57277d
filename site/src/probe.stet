// The part of the hand that goes into the paste, and what it does there.
import ./jar
import ./parcel { Parcel, thickest_skin }
import ./point { Point }

pub const tool_radius = 19.0

// `length` is how much of the tool can tear pockets, and `blade` is how much of that is thick
// enough to push paste. `deepest` is how far in it can go. `roughness` is the strain that it puts
// on even the strongest walls when it's moving fast.
pub table Tool | label: Str | length: F64 | blade: F64 | deepest: F64 | roughness: F64 {
  finger       | "Prod"     | 125.0       | 125.0      | 100.0        | 0.0
  spoon        | "Stir"     | 390.0       | 40.0       | 380.0        | 7.0
}

// The line down the middle of the tool. `depth` is how far it has been pushed into the paste.
pub data Probe { tool: Tool, tip: Point, base: Point, velocity: Point, depth: F64 }

// How far the parcel is from the tool's edge. It's negative if the tool is squashing it.
pub fn Probe.gap_to(self, parcel: Parcel) -> F64 {
  parcel.at.distance(parcel.at.nearest_on(@tip, @base)) - tool_radius - parcel.radius
}

// Shoves parcels out of the way, and drags along those that stick.
pub fn Probe.shove(self, edit parcels: [Parcel], seconds: F64) {
  neck = @tip + (@base - @tip).limited_to(@tool.blade)

  // It grips less on the way out, or it would fling paste about.
  grip = if @depth > 0.0 { 45.0 } else { 10.0 }
  for i in 0..parcels.size {
    if (parcels[i].at.x - @tip.x).abs() - parcels[i].radius > 3.0 * tool_radius { continue }
    outward = parcels[i].at - parcels[i].at.nearest_on(@tip, neck)
    gap = outward.length() - tool_radius - parcels[i].radius
    if gap > 3.0 { continue }
    edit parcel = parcels[i]
    parcel.velocity += (@velocity - parcel.velocity) * (grip * seconds)
    parcel.velocity += outward.limited_to(1.0) * (16_000.0 * (-gap).clamp(0.0, 5.0) * seconds)
  }
}

// Fresh paste has a taut skin, so a finger draws a wide dimple down with it.
pub fn Probe.dimple(self, edit parcels: [Parcel], freshness: F64, seconds: F64) {
  if @tool != :finger { return }
  pull = 38.0 * @depth * freshness.powi(3)
  for edit parcel in parcels {
    parcel.velocity.y += pull * (1.0 - @gap_to(parcel) / 75.0).clamp(0.0, 1.0) * seconds
  }
}

// Strained pockets squeeze toward the hole that this has made, and push the paste back behind them.
pub fn Probe.draw_gas(self, edit parcels: [Parcel], seconds: F64) {
  // The paste closes over a spoon's bowl, so its hole is up where the handle goes in.
  lift = Point(0.0, if @tool == :spoon { -@depth } else { 0.0 })
  (bottom, top) = (@tip + lift, @base + lift)
  var recoil = Point {}, strained = 0.0
  for i in 0..parcels.size {
    if parcels[i].strain == 0.0 { continue }
    strained += 1.0
    if parcels[i].hollow == 0.0 { continue }
    edit parcel = parcels[i]
    inward = (parcel.at.nearest_on(bottom, top) - parcel.at).limited_to(1.0)
    kick = inward * (200.0 * parcel.hollow * min(parcel.strain, 8.0) * seconds)
    parcel.velocity += kick
    recoil += kick
  }

  share = recoil / max(strained, 1.0)
  for i in 0..parcels.size {
    if parcels[i].strain > 0.0 { parcels[i].velocity -= share }
  }
}

// The extra stretch on a parcel's walls. Strong gluten spreads the load, and weak gluten can't.
pub fn Probe.strain_on(self, parcel: Parcel, gluten: F64) -> F64 {
  if jar.is_spilled(parcel.at) { return 0.0 }
  churning = @tool.roughness * min(1.0, @velocity.length() / 200.0)
  (30.0 * (1.0 - gluten).powi(3) + churning) * (1.0 - @gap_to(parcel) / 150.0).clamp(0.0, 1.0)
}

// Whether this opens the parcel's pocket to the air. A finger only dents a small one in tough
// paste.
pub fn Probe.opens(self, parcel: Parcel, gluten: F64) -> Bool {
  tears = @tool == :spoon or parcel.hollow > 20.0 * gluten * gluten
  tears and parcel.is_exposed and @gap_to(parcel) < thickest_skin
}
