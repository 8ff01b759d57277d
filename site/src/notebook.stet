// A list of mischief, which ticks itself off as the player gets up to it.
import ./jar
import ./probe { Tool }
import ./starter { Starter, flat_depth }

pub table Deed | label: Str {
  bounce       | "Bounce a finger off a young batch"
  knock_back   | "Stir half the gas out in one go"
  rattle       | "Break 30 walls with one thump"
  lift         | "Let it lift its lid"
  spill        | "Let it creep down to the rubber band"
  cave_in      | "Cave in an old batch with a finger"
}

// How things stood when the hand went into the paste.
data Dip { tool: Tool, trapped: Int }

pub type Notebook { pub readonly done: Set<Deed> = Set(), dip: Dip? = none, walls_broken: Int = 0 }

pub fn Notebook.new() -> Notebook { Notebook {} }

// Call this after every tick.
pub fn Notebook.watch(edit self, starter: Starter) {
  for event in starter.events {
    match event {
      :touched => @dip = Dip { tool: starter.hand.tool, trapped: starter.gas.trapped() }
      :thumped => @walls_broken = 0
      :joined(_) if starter.jolt > 0.0 => @walls_broken += 1
      else => {}
    }
  }

  if @walls_broken >= 30 { @done.add(:rattle) }
  if starter.is_lifting_lid() { @done.add(:lift) }
  if max(starter.smears.left, starter.smears.right) > jar.floor - flat_depth { @done.add(:spill) }

  if @dip?.tool != starter.hand.tool or starter.is_being_fed() { @dip = none }
  if starter.hand.entry is none and @dip.take() is some(dip) {
    if outcome(dip, starter) is some(deed) { @done.add(deed) }
  }
}

fn outcome(dip: Dip, starter: Starter) -> Deed? {
  kept = F64(starter.gas.trapped() + 1) / F64(dip.trapped + 1)
  was_risen = dip.trapped >= 2000
  match (dip.tool, starter.culture.age()) {
    (:finger, :young) if kept > 0.85 => :bounce
    (:finger, :sour) if was_risen and kept < 0.85 => :cave_in
    (:spoon, _) if was_risen and kept <= 0.5 => :knock_back
    else => none
  }
}
