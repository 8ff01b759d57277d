// The body of the starter: all its parcels, the strands between them, and the lid that they push
// on.
import random { Rng }
import ./jar
import ./lid { Lid }
import ./parcel { Parcel }
import ./point { Point }
import ./probe { Probe }
import ./strands { Strand }

pub const parcel_count = 850

// A feed keeps this many of the old parcels.
pub const parcels_kept = 250

// Everything moves in ticks of this many seconds.
pub const tick: F64 = 1.0 / 60.0

// The strands are stiff, and would fly apart if they moved a whole tick at once.
const steps_in_a_tick = 6

pub data Paste { parcels: List<Parcel>, strands: List<Strand> = [], lid: Lid = Lid {} }

// Paste that lies in rough rows at the bottom of the jar.
pub fn Paste.new(edit rng: Rng) -> Paste {
  var parcels = List<Parcel>(), place = 0
  while parcels.size < parcel_count {
    (row, column) = (place / 36, place % 36)
    x = (F64(column) - 17.75 + F64(row % 2) / 2.0) * 8.2 + rng.float() - 0.5
    at = Point(x, jar.floor - 4.0 - F64(row) * 6.8)
    if jar.clearance(at).distance > 3.5 { parcels.push(Parcel { at }) }
    place += 1
  }

  Paste { parcels }
}

// Moves the paste on by a tick. Strands also relax over the `hours` that pass for the yeast. Its
// spring comes from its `freshness` and not from its flour, so that any young batch bounces back.
pub fn Paste.flow(edit self, freshness: F64, hours: F64, probe: Probe? = none) {
  strands.tie(edit @strands, @parcels)
  strands.age(edit @strands, @parcels, freshness, tick + 10.0 * hours)
  @deaden(freshness)
  if probe is some(tool) { tool.dimple(edit @parcels, freshness, tick) }
  seconds = tick / F64(steps_in_a_tick)
  for _ in 0..steps_in_a_tick {
    strands.tug(@strands, edit @parcels, seconds)
    @lid.press_on(edit @parcels, seconds)
    @lid.swing(seconds)
    if probe is some(tool) {
      tool.draw_gas(edit @parcels, seconds)
      tool.shove(edit @parcels, seconds)
    }

    for edit parcel in @parcels {
      parcel.cling(seconds)
      parcel.fall(seconds)
    }
  }
}

// Presses down the runny paste that stands above `level`. Discs jam where a liquid would flow, so
// their own weight leaves them lumpy.
pub fn Paste.level_off(edit self, level: F64) {
  for edit parcel in @parcels {
    if parcel.is_runny and parcel.at.y < level + 5.0 { parcel.velocity.y += 4000.0 * tick }
  }
}

// Gives poured paste the grip that it would have after half an hour's rest. Without that, it has
// no shape to spring back to.
pub fn Paste.knit(edit self) {
  for edit parcel in @parcels { parcel.is_runny = false }
  strands.age(edit @strands, @parcels, 1.0, 5.0)
}

// Old paste has no bounce, and is slow to fill a hole.
fn Paste.deaden(edit self, freshness: F64) {
  kept = 1.0 - 0.5 * (1.0 - freshness).powi(3)
  for edit parcel in @parcels {
    if not parcel.is_exposed { parcel.velocity *= kept }
  }
}

// How many parcels have gone over the rim and down the outside.
pub fn Paste.spilled(self) -> Int { @parcels.count(parcel => jar.is_spilled(parcel.at)) }

// The parcels that a feed throws away, which are all but the bottom of the jar, spills included.
pub fn Paste.discard(self) -> List<Int> {
  order = List
    .filled_by(@parcels.size, i => i)
    .sorted_by(i => (not jar.holds(@parcels[i].at), -@parcels[i].at.y))
  order[parcels_kept..]
}

// Scoops out the discard, and lines up the same number of fresh parcels overhead to pour in.
pub fn Paste.refresh(edit self, edit rng: Rng) {
  var is_replaced = List.filled(@parcels.size, false)
  for place, i in @discard() {
    is_replaced[i] = true
    at = in_stream(place) + rng.float()
    @parcels[i] = Parcel { at, velocity: Point(0.0, 300.0), is_runny: true }
  }

  @strands.retain(strand => not is_replaced[strand.first] and not is_replaced[strand.second])
}

// The stream is seven parcels wide, and wavers as if it were poured by hand.
fn in_stream(place: Int) -> Point {
  (row, column) = (F64(place / 7), F64(place % 7 - 3))
  Point(column * 7.6 + 24.0 * (row / 9.0).sin(), -720.0 - row * 7.6 - column * column)
}
