// How paste lies once it has been thrown out of the jar.
import ./batches { round_the_band, rest }
import ./jar
import ./kitchen { under_way }
import ./parcel { Parcel }
import ./point { Point }
import ./probe { Tool }

// The box round some parcels that hang together.
data Heap { left: F64, right: F64, top: F64, bottom: F64 }

fn box_round(parcels: [Parcel]) -> Heap {
  var heap = Heap { left: 1e9, right: -1e9, top: 1e9, bottom: -1e9 }
  for parcel in parcels {
    heap.left = min(heap.left, parcel.at.x - parcel.radius)
    heap.right = max(heap.right, parcel.at.x + parcel.radius)
    heap.top = min(heap.top, parcel.at.y - parcel.radius)
    heap.bottom = max(heap.bottom, parcel.at.y + parcel.radius)
  }

  heap
}

fn heaps_clear_of_the_jar(parcels: [Parcel]) -> List<Heap> {
  var loose = parcels.filter(parcel => not jar.holds(parcel.at)), heaps = List<Heap>()
  while loose.pop() is some(first) {
    var joined: List<Parcel> = [first]
    while loose.find_where(one => joined.any(other => one.gap_to(other) < 4.0)) is some(place) {
      joined.push(loose.swap_remove(place))
    }

    heap = box_round(joined)
    if heap.left > 162.0 or heap.right < -162.0 { heaps.push(heap) }
  }

  heaps
}

// The rubber band is 177 above the counter.
fn Heap.is_a_pole(self) -> Bool {
  @bottom - @top > 2.0 * (@right - @left) and -@top >= 177.0 / 4.0
}

test "paste that's stirred out lies in a blob, until a feed clears it" {
  set_time_limit(300s)
  (seed, tool) = each((1, Tool.spoon), (10, Tool.finger), (30, Tool.finger), (37, Tool.spoon))
  var starter = under_way(seed)
  for _ in 0..210 { starter.step(1.0 / 60.0) }
  starter.hand.tool = tool
  starter.hand.press()
  for moment in 0..480 {
    starter.hand.aim_at(round_the_band(moment))
    starter.step(0.0)
  }

  starter.hand.release()
  rest(edit starter, 720)
  heaps = heaps_clear_of_the_jar(starter.paste.parcels)
  expect not heaps.is_empty() and heaps.filter(heap => heap.is_a_pole()) == []

  starter.feed(:white)
  rest(edit starter, 504)
  expect starter.paste.spilled() == 0 and starter.rise().to_fixed(1) == "1.0"
}
