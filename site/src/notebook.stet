// A list of mischief, which ticks itself off as the player gets up to it.
import ./culture { Age }
import ./jar
import ./loaf { Loaf }
import ./paste { tick }
import ./probe { Tool }
import ./starter { Starter, flat_depth }

pub table Deed | label: Str {
  bounce       | "Bounce a finger off a young batch"
  stir         | "Stir half the gas out in one go"
  rattle       | "Break 30 walls with one thump"
  lift         | "Let it lift its lid"
  creep        | "Let it creep down to the rubber band"
  cave_in      | "Cave in an old batch with a finger"
  prize        | "Bake a prize loaf"
  mouse_hole   | "Bake a mouse hole"
}

// A dent that's shallower than this is hard to see.
const least_dent = 30.0

// The paste is judged between these times, in seconds after the finger has let go.
const judging_starts = 0.5
const judging_ends = 5.0

// It takes about this many units of gas to hold the paste up at the rim, and more for each parcel
// that's been spilled.
const gas_at_the_rim = 16_000
const gas_for_a_spill = 30

// One push into the paste. `trapped` and `surface` are from when the hand went in, and `age` and
// `kept`, the share of that gas that was left, are from when it let go. `dent` is how far the paste
// is below `surface` now, at its lowest. `stirred_out` is the gas that has been vented while the
// player was moving the hand.
data Dip {
  tool: Tool,
  trapped: Int,
  surface: List<F64>,
  age: Age = :young,
  kept: F64 = 1.0,
  stirred_out: Int = 0,
  dent: F64 = 0.0,
  deepest: F64 = 0.0,
  seconds_out: F64 = 0.0,
}

// `walls_broken` is the latest thump's count. `was_hand_in` is from the tick before.
// `has_reached_rim` says whether the batch has risen that far since it was fed.
pub type Notebook {
  pub readonly done: Set<Deed> = Set(),
  dip: Dip? = none,
  walls_broken: Int = 0,
  was_hand_in: Bool = false,
  has_reached_rim: Bool = false,
}

pub fn Notebook.new() -> Notebook { Notebook {} }

// Call this after every tick.
pub fn Notebook.watch(edit self, starter: Starter) {
  // A bounce, a cave-in or a stir is ticked off only for a dip that has earned it.
  claim every deed in [Deed.bounce, Deed.cave_in, Deed.stir] {
    if @done.has(deed) and not (old @done).has(deed) { @dip is some(dip) and dip.deed() == deed }
  }

  // A batch has risen from when it's first at the rim on its own gas, until it's fed.
  spec is_held_up = starter.gas.trapped() >= 16_000 + 30 * starter.paste.spilled()
  claim @has_reached_rim
    == (not starter.is_being_fed()
      and (old @has_reached_rim or (is_held_up and starter.level() <= -372.0)))

  // Only a batch that has risen earns the deeds for letting it, and it earns them whenever it can.
  spec has_crept = max(starter.smears.left, starter.smears.right) > -177.0
  claim @done.has(:lift)
    == ((old @done).has(:lift) or (@has_reached_rim and starter.is_lifting_lid()))
  claim @done.has(:creep) == ((old @done).has(:creep) or (@has_reached_rim and has_crept))

  // A pour earns nothing. That leaves out the thump's deed, which takes walls to break.
  claim if starter.is_being_fed() {
    every deed: Deed { deed == :rattle or @done.has(deed) == (old @done).has(deed) }
  }

  // Only a bake earns the deeds for loaves.
  claim every deed in [Deed.prize, Deed.mouse_hole] { @done.has(deed) == (old @done).has(deed) }

  // A feed or a change of tool cancels a dip, and a push that's held over from a pour is never one.
  claim if @dip is some(dip) {
    dip.tool == starter.hand.tool
      and not starter.is_being_fed()
      and not starter.hand.has_stood_aside
  }

  // A spoon's dip starts from nothing, and gains just what's vented while it's in and being moved.
  claim if @dip is some(dip) and dip.tool == :spoon {
    is_moved = starter.hand.ticks_since_moved is some(ticks) and ticks <= 30
    gained = if is_moved and starter.hand.entry is not none { starter.vented() } else { 0 }
    if starter.events.has(:touched) {
      dip.stirred_out == gained
    } else {
      old @dip is some(was)
        and dip.stirred_out == was.stirred_out + gained
        and dip.trapped == was.trapped
    }
  }

  // A thump needs 30 walls, and gains none while a finger or a spoon is in the paste.
  claim @done.has(:rattle) == ((old @done).has(:rattle) or @walls_broken >= 30)
  claim if starter.hand.entry is not none {
    @walls_broken == if starter.events.has(:thumped) { 0 } else { old @walls_broken }
  }

  if starter.events.has(:touched) { @begin_dip(starter) }
  @count_walls(starter)
  if @walls_broken >= 30 { @done.add(:rattle) }

  @has_reached_rim =
    not starter.is_being_fed() and (@has_reached_rim or is_held_at_the_rim(starter))
  if @has_reached_rim {
    if starter.is_lifting_lid() { @done.add(:lift) }
    if max(starter.smears.left, starter.smears.right) > jar.floor - flat_depth { @done.add(:creep) }
  }

  if @dip?.tool != starter.hand.tool { @dip = none }
  if starter.is_being_fed() or starter.hand.has_stood_aside { @dip = none }
  if @dip is some(dip) and dip.seconds_out > judging_ends { @dip = none }
  if edit @dip is some(dip) {
    dip.follow(starter)
    if dip.deed() is some(deed) { @done.add(deed) }
  }
}

// Call this when a loaf is baked, and not when it's opened again.
pub fn Notebook.note_bake(edit self, loaf: Loaf) {
  claim every deed: Deed {
    is_earned = (deed == :prize and loaf.verdict() == :prize)
      or (deed == :mouse_hole and loaf.verdict() == :mouse_hole)
    @done.has(deed) == ((old @done).has(deed) or is_earned)
  }

  match loaf.verdict() {
    :prize => @done.add(:prize)
    :mouse_hole => @done.add(:mouse_hole)
    else => {}
  }
}

// Throwing can get paste to the rim too, but it adds no gas.
fn is_held_at_the_rim(starter: Starter) -> Bool {
  starter.gas.trapped() >= gas_at_the_rim + gas_for_a_spill * starter.paste.spilled()
    and starter.level() <= jar.rim
}

// Walls fail before the hand moves, so in the tick when it lets go, they still bear its strain.
fn Notebook.count_walls(edit self, starter: Starter) {
  if starter.events.has(:thumped) { @walls_broken = 0 }
  is_hand_in = starter.hand.entry is not none
  if starter.jolt > 0.0 and not is_hand_in and not @was_hand_in {
    @walls_broken += starter.events.count(event => event is :joined(_))
  }

  @was_hand_in = is_hand_in
}

// A finger that goes back in before the paste has settled is still making the same dent.
fn Notebook.begin_dip(edit self, starter: Starter) {
  tool = starter.hand.tool
  if edit @dip is some(dip)
      and tool == :finger
      and dip.tool == tool
      and dip.seconds_out < judging_starts {
    dip.seconds_out = 0.0
    return
  }

  // A stir counts what this tick has vented, so that's part of what there was to stir out.
  trapped = starter.gas.trapped() + (if tool == :spoon { starter.vented() } else { 0 })
  @dip = Dip { tool, trapped, surface: starter.surface() }
}

fn Dip.follow(edit self, starter: Starter) {
  @dent = 0.0
  for place, y in starter.surface() { @dent = max(@dent, y - @surface[place]) }
  @deepest = max(@deepest, @dent)
  if @seconds_out == 0.0 {
    @age = starter.culture.age()
    @kept = F64(starter.gas.trapped() + 1) / F64(@trapped + 1)
  }

  if starter.hand.entry is none {
    @seconds_out += tick
  } else if starter.hand.was_just_moved() {
    @stirred_out += starter.vented()
  }
}

fn Dip.deed(self) -> Deed? {
  // Nobody is told that paste bounced unless it went down and came most of the way back, or that
  // it caved in unless it's still down.
  claim if result == Deed.bounce { @deepest >= 30.0 and @dent <= @deepest / 3.0 }
  claim if result == Deed.cave_in { @dent >= 30.0 }

  // A stir is earned on letting go, by getting out at least half of 2,000 units or more.
  claim (result == Deed.stir)
    == (@tool == :spoon and @seconds_out > 0.0 and 2000 <= @trapped <= 2 * @stirred_out)

  had_enough_gas = @trapped >= 2000
  has_settled = @seconds_out >= judging_starts
  is_back = has_settled and @deepest >= least_dent and @dent <= @deepest / 3.0
  is_down = has_settled and @dent >= least_dent
  match (@tool, @age) {
    (:finger, :young) if is_back and @kept > 0.85 => :bounce
    (:finger, :sour) if is_down and had_enough_gas and @kept < 0.85 => :cave_in
    (:spoon, _) if @seconds_out > 0.0 and had_enough_gas and 2 * @stirred_out >= @trapped => :stir
    else => none
  }
}
