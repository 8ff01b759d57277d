// How paste lies once it has been thrown out of the jar.
import random
import ./air
import ./batches { drag, finish_pouring, rest, round_the_band }
import ./jar
import ./kitchen { under_way }
import ./parcel { Parcel }
import ./paste { Paste }
import ./point { Point }
import ./probe { Tool }

// The box round some parcels that hang together.
data Heap { left: F64, right: F64, top: F64, bottom: F64 }

fn box_round(parcels: [Parcel]) -> Heap {
  var heap = Heap { left: 1e9, right: -1e9, top: 1e9, bottom: -1e9 }
  for parcel in parcels {
    heap.left = min(heap.left, parcel.at.x - parcel.radius)
    heap.right = max(heap.right, parcel.at.x + parcel.radius)
    heap.top = min(heap.top, parcel.at.y - parcel.radius)
    heap.bottom = max(heap.bottom, parcel.at.y + parcel.radius)
  }

  heap
}

fn heaps_clear_of_the_jar(parcels: [Parcel]) -> List<Heap> {
  var loose = parcels.filter(parcel => not jar.holds(parcel.at)), heaps = List<Heap>()
  while loose.pop() is some(first) {
    var joined: List<Parcel> = [first]
    while loose.find_where(one => joined.any(other => one.gap_to(other) < 4.0)) is some(place) {
      joined.push(loose.swap_remove(place))
    }

    heap = box_round(joined)
    if heap.left > 162.0 or heap.right < -162.0 { heaps.push(heap) }
  }

  heaps
}

// The rubber band is 177 above the counter.
fn Heap.is_a_pole(self) -> Bool {
  @bottom - @top > 2.0 * (@right - @left) and -@top >= 177.0 / 4.0
}

test "paste that's stirred out lies in a blob, until a feed clears it" {
  set_time_limit(5m)
  (seed, tool) = each((1, Tool.spoon), (10, Tool.finger), (30, Tool.finger), (37, Tool.spoon))
  var starter = under_way(seed)
  for _ in 0..210 { starter.step(1.0 / 60.0) }
  drag(edit starter, tool, round_the_band, 8)
  rest(edit starter, 720)
  heaps = heaps_clear_of_the_jar(starter.paste.parcels)
  expect not heaps.is_empty() and heaps.filter(heap => heap.is_a_pole()) == []

  starter.feed(:white)
  finish_pouring(edit starter)
  rest(edit starter, 300)
  expect starter.paste.spilled() == 0 and starter.rise().to_fixed(1) == "1.0"
}

// A lump of paste that has just cleared the rim. Nothing moves faster than 700 either way.
type Speed = Int where -700 <= it <= 700
type Side = Int where 1 <= it <= 7
type Percent = Int where 0 <= it <= 100
data Lump { across: Speed, down: Speed, columns: Side, rows: Side, freshness: Percent, seed: u8 }

fn Lump.thrown(self) -> Paste {
  var dice = random.new(@seed)
  side = if @across < 0 { -1.0 } else { 1.0 }
  velocity = Point(F64(@across), F64(@down))
  parcels = List.filled_by(@columns * @rows, i => {
    place = Point(side * (170.0 + F64(i % @columns) * 8.0), -420.0 - F64(i / @columns) * 8.0)
    Parcel { at: place + Point(dice.float(), dice.float()), velocity, is_exposed: true }
  })

  Paste { parcels }
}

test "any lump that's thrown clear of the jar lies in a blob, where it can be drawn" (lump: Lump) {
  set_time_limit(5m)
  var paste = lump.thrown()
  for _ in 0..720 { paste.flow(F64(lump.freshness) / 100.0, 0.0) }
  expect heaps_clear_of_the_jar(paste.parcels).filter(heap => heap.is_a_pole()) == []

  // The picture traces paste on the map of the air, so it would cut off any that's past the edge.
  edge = -air.position(1).x
  expect paste.parcels.all(parcel => parcel.at.x.abs() + parcel.radius < edge)
}
