// A list of mischief, which ticks itself off as the player gets up to it.
import ./loaf { Loaf }
import ./scores/prod { Prod }
import ./scores/rising { Rising }
import ./scores/stir { Stir }
import ./scores/thump { Thump }
import ./starter { Starter }

pub table Deed | label: Str {
  bounce       | "Bounce a finger off a young batch"
  stir         | "Stir half the gas out in one go"
  rattle       | "Break 30 walls with one thump"
  lift         | "Let it lift its lid"
  creep        | "Let it creep down to the rubber band"
  cave_in      | "Cave in an old batch with a finger"
  prize        | "Bake a prize loaf"
  mouse_hole   | "Bake a mouse hole"
}

// The four scores keep track of what the player is in the middle of earning.
pub type Notebook {
  pub readonly done: Set<Deed> = Set(),
  prod: Prod? = none,
  stir: Stir? = none,
  thump: Thump = Thump(),
  rising: Rising = Rising(),
}

pub fn Notebook.new() -> Notebook { Notebook {} }

// Call this after every tick.
pub fn Notebook.watch(edit self, starter: Starter) {
  // Every score gets the tick, so what's claimed in scores/ holds of these.
  claim identical(@prod, Prod.after_tick(old @prod, starter))
    and identical(@stir, Stir.after_tick(old @stir, starter))
    and identical(@thump, (old @thump).after_tick(starter))
    and identical(@rising, (old @rising).after_tick(starter))

  // A deed is ticked off just when its own score has earned it. Only a bake earns those for loaves.
  claim every deed: Deed {
    is_earned = match deed {
      :bounce => @prod is some(prod) and prod.is_a_bounce()
      :cave_in => @prod is some(prod) and prod.is_a_cave_in()
      :stir => @stir is some(stir) and stir.is_earned()
      :rattle => @thump.is_earned()
      :lift => @rising.earns_the_lift(starter)
      :creep => @rising.earns_the_creep(starter)
      :prize | :mouse_hole => false
    }

    @done.has(deed) == ((old @done).has(deed) or is_earned)
  }

  // A pour earns nothing. That leaves out the thump's deed, which takes walls to break.
  claim if starter.is_being_fed() {
    every deed: Deed { deed == :rattle or @done.has(deed) == (old @done).has(deed) }
  }

  @prod = Prod.after_tick(@prod.take(), starter)
  @stir = Stir.after_tick(@stir, starter)
  @thump = @thump.after_tick(starter)
  @rising = @rising.after_tick(starter)

  if @prod is some(prod) and prod.is_a_bounce() { @done.add(:bounce) }
  if @prod is some(prod) and prod.is_a_cave_in() { @done.add(:cave_in) }
  if @stir is some(stir) and stir.is_earned() { @done.add(:stir) }
  if @thump.is_earned() { @done.add(:rattle) }
  if @rising.earns_the_lift(starter) { @done.add(:lift) }
  if @rising.earns_the_creep(starter) { @done.add(:creep) }
}

// Call this when a loaf is baked, and not when it's opened again.
pub fn Notebook.note_bake(edit self, loaf: Loaf) {
  claim every deed: Deed {
    is_earned = (deed == :prize and loaf.verdict() == :prize)
      or (deed == :mouse_hole and loaf.verdict() == :mouse_hole)
    @done.has(deed) == ((old @done).has(deed) or is_earned)
  }

  match loaf.verdict() {
    :prize => @done.add(:prize)
    :mouse_hole => @done.add(:mouse_hole)
    else => {}
  }
}
