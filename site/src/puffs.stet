// The breath that shows where gas has just escaped.
import ./point { Point }

// This many units at once make a sigh, and not just a pop.
pub const sigh = 500

// `age` runs from 0 to 1 over the life of the puff.
pub data Puff { at: Point, units: Int, age: F64 = 0.0 }

// Pockets that go together make one large puff.
pub fn add(edit puffs: List<Puff>, at: Point, units: Int) {
  match puffs.find_where(puff => puff.age < 0.3 and puff.at.distance(at) < 130.0) {
    some(near) => puffs[near].units += units
    none => puffs.push(Puff { at, units })
  }
}

pub fn drift(edit puffs: List<Puff>, seconds: F64) {
  for edit puff in puffs { puff.age += seconds / 1.8 }
  puffs.retain(puff => puff.age < 1.0)
}

pub fn Puff.word(self) -> Text? {
  if @units >= sigh { return "haaahhh…" }
  if @units >= 120 { "pfff" } else { none }
}

test "puffs that come together add up to a sigh, and then fade" {
  var puffs = List<Puff>()
  for x in [0.0, 20.0, 200.0] { add(edit puffs, Point(x, 0.0), 300) }
  expect puffs.filter_map(puff => puff.word()) == ["haaahhh…", "pfff"]
  drift(edit puffs, 2.0)
  expect puffs.is_empty()
}
