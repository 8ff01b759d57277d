// A prod is scored by the dent that it leaves in the surface.
import ../culture { Age }
import ../paste { tick }
import ../starter { Starter }

// A dent that's shallower than this is hard to see.
const least_dent = 30.0

// The paste is judged between these times, in seconds after the finger has let go.
const judging_starts = 0.5
const judging_ends = 5.0

// `trapped` and `surface` are from when the finger went in, and `age` and `kept`, the share of that
// gas that was left, are from when it let go. `dent` is how far the paste is below `surface` now,
// at its lowest.
pub type Prod {
  trapped: Int,
  surface: List<F64>,
  age: Age = :young,
  kept: F64 = 1.0,
  dent: F64 = 0.0,
  deepest: F64 = 0.0,
  seconds_out: F64 = 0.0,
}

// The prod that's being scored after a tick, given the one from before it.
pub fn Prod.after_tick(take before: Prod?, starter: Starter) -> Prod? {
  // A feed or a change of tool cancels a prod, and a push held over from a pour is never one.
  claim if result is not none {
    starter.hand.tool == :finger and not starter.is_being_fed() and not starter.hand.has_stood_aside
  }

  if not starter.can_score_with(:finger) { return none }
  var prod = if starter.events.has(:touched) {
    Prod.after_touch(before, starter)
  } else {
    try before
  }

  if prod.seconds_out > judging_ends { return none }
  prod.measure(starter)
  prod
}

// A finger that goes back in before the paste has settled is still making the same dent.
fn Prod.after_touch(take before: Prod?, starter: Starter) -> Prod {
  if before is some(prod) and not prod.has_settled() { return Prod { ..prod, seconds_out: 0.0 } }
  Prod { trapped: starter.gas.trapped(), surface: starter.surface() }
}

fn Prod.measure(edit self, starter: Starter) {
  @dent = 0.0
  for place, y in starter.surface() { @dent = max(@dent, y - @surface[place]) }
  @deepest = max(@deepest, @dent)
  if @seconds_out == 0.0 {
    @age = starter.culture.age()
    @kept = F64(starter.gas.trapped() + 1) / F64(@trapped + 1)
  }

  if starter.hand.entry is none { @seconds_out += tick }
}

fn Prod.has_settled(self) -> Bool { @seconds_out >= judging_starts }

pub fn Prod.is_a_bounce(self) -> Bool {
  // Nobody is told that paste bounced unless it went down and came most of the way back.
  claim if result { @deepest >= 30.0 and @dent <= @deepest / 3.0 }

  is_back = @has_settled() and @deepest >= least_dent and @dent <= @deepest / 3.0
  @age == :young and is_back and @kept > 0.85
}

pub fn Prod.is_a_cave_in(self) -> Bool {
  // Nobody is told that paste caved in unless it's still down.
  claim if result { @dent >= 30.0 }

  is_down = @has_settled() and @dent >= least_dent
  @age == :sour and is_down and @trapped >= 2000 and @kept < 0.85
}
