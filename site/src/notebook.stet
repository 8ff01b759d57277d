// A list of mischief, which ticks itself off as the player gets up to it.
import ./jar
import ./loaf { Loaf }
import ./scores/prod { Prod }
import ./scores/stir { Stir }
import ./starter { Starter, flat_depth }

pub table Deed | label: Str {
  bounce       | "Bounce a finger off a young batch"
  stir         | "Stir half the gas out in one go"
  rattle       | "Break 30 walls with one thump"
  lift         | "Let it lift its lid"
  creep        | "Let it creep down to the rubber band"
  cave_in      | "Cave in an old batch with a finger"
  prize        | "Bake a prize loaf"
  mouse_hole   | "Bake a mouse hole"
}

// It takes about this many units of gas to hold the paste up at the rim, and more for each parcel
// that's been spilled.
const gas_at_the_rim = 16_000
const gas_for_a_spill = 30

// `walls_broken` is the latest thump's count. `was_hand_in` is from the tick before.
// `has_reached_rim` says whether the batch has risen that far since it was fed.
pub type Notebook {
  pub readonly done: Set<Deed> = Set(),
  prod: Prod? = none,
  stir: Stir? = none,
  walls_broken: Int = 0,
  was_hand_in: Bool = false,
  has_reached_rim: Bool = false,
}

pub fn Notebook.new() -> Notebook { Notebook {} }

// Call this after every tick.
pub fn Notebook.watch(edit self, starter: Starter) {
  claim identical(@prod, Prod.after_tick(old @prod, starter))
  claim identical(@stir, Stir.after_tick(old @stir, starter))

  // A bounce, a cave-in or a stir is ticked off just when its score has earned it.
  claim every deed in [Deed.bounce, Deed.cave_in, Deed.stir] {
    is_earned = match deed {
      :bounce => @prod is some(prod) and prod.is_a_bounce()
      :cave_in => @prod is some(prod) and prod.is_a_cave_in()
      else => @stir is some(stir) and stir.is_earned()
    }

    @done.has(deed) == ((old @done).has(deed) or is_earned)
  }

  // A batch has risen from when it's first at the rim on its own gas, until it's fed.
  spec is_held_up = starter.gas.trapped() >= 16_000 + 30 * starter.paste.spilled()
  claim @has_reached_rim
    == (not starter.is_being_fed()
      and (old @has_reached_rim or (is_held_up and starter.level() <= -372.0)))

  // Only a batch that has risen earns the deeds for letting it, and it earns them whenever it can.
  spec has_crept = max(starter.smears.left, starter.smears.right) > -177.0
  claim @done.has(:lift)
    == ((old @done).has(:lift) or (@has_reached_rim and starter.is_lifting_lid()))
  claim @done.has(:creep) == ((old @done).has(:creep) or (@has_reached_rim and has_crept))

  // A pour earns nothing. That leaves out the thump's deed, which takes walls to break.
  claim if starter.is_being_fed() {
    every deed: Deed { deed == :rattle or @done.has(deed) == (old @done).has(deed) }
  }

  // Only a bake earns the deeds for loaves.
  claim every deed in [Deed.prize, Deed.mouse_hole] { @done.has(deed) == (old @done).has(deed) }

  // A thump needs 30 walls, and gains none while a finger or a spoon is in the paste.
  claim @done.has(:rattle) == ((old @done).has(:rattle) or @walls_broken >= 30)
  claim if starter.hand.entry is not none {
    @walls_broken == if starter.events.has(:thumped) { 0 } else { old @walls_broken }
  }

  @count_walls(starter)
  if @walls_broken >= 30 { @done.add(:rattle) }

  @has_reached_rim =
    not starter.is_being_fed() and (@has_reached_rim or is_held_at_the_rim(starter))
  if @has_reached_rim {
    if starter.is_lifting_lid() { @done.add(:lift) }
    if max(starter.smears.left, starter.smears.right) > jar.floor - flat_depth { @done.add(:creep) }
  }

  @prod = Prod.after_tick(@prod.take(), starter)
  @stir = Stir.after_tick(@stir, starter)
  if @prod is some(prod) and prod.is_a_bounce() { @done.add(:bounce) }
  if @prod is some(prod) and prod.is_a_cave_in() { @done.add(:cave_in) }
  if @stir is some(stir) and stir.is_earned() { @done.add(:stir) }
}

// Call this when a loaf is baked, and not when it's opened again.
pub fn Notebook.note_bake(edit self, loaf: Loaf) {
  claim every deed: Deed {
    is_earned = (deed == :prize and loaf.verdict() == :prize)
      or (deed == :mouse_hole and loaf.verdict() == :mouse_hole)
    @done.has(deed) == ((old @done).has(deed) or is_earned)
  }

  match loaf.verdict() {
    :prize => @done.add(:prize)
    :mouse_hole => @done.add(:mouse_hole)
    else => {}
  }
}

// Throwing can get paste to the rim too, but it adds no gas.
fn is_held_at_the_rim(starter: Starter) -> Bool {
  starter.gas.trapped() >= gas_at_the_rim + gas_for_a_spill * starter.paste.spilled()
    and starter.level() <= jar.rim
}

// Walls fail before the hand moves, so in the tick when it lets go, they still bear its strain.
fn Notebook.count_walls(edit self, starter: Starter) {
  if starter.events.has(:thumped) { @walls_broken = 0 }
  is_hand_in = starter.hand.entry is not none
  if starter.jolt > 0.0 and not is_hand_in and not @was_hand_in {
    @walls_broken += starter.events.count(event => event is :joined(_))
  }

  @was_hand_in = is_hand_in
}
