// A stir is scored by the gas that's stirred out.
import ../starter { Starter }

// `trapped` is from when the spoon went in. `stirred_out` is the gas that has been vented since,
// while the player was moving it.
pub type Stir {
  pub readonly trapped: Int,
  pub readonly stirred_out: Int = 0,
  has_let_go: Bool = false,
}

// The stir that's being scored after a tick, given the one from before it.
pub fn Stir.after_tick(before: Stir?, starter: Starter) -> Stir? {
  // A feed or a change of tool cancels a stir, and a push held over from a pour is never one.
  claim if result is not none {
    starter.hand.tool == :spoon and not starter.is_being_fed() and not starter.hand.has_stood_aside
  }

  // A stir starts from nothing, and gains just what's vented while the spoon is in and being moved.
  claim if result is some(now) {
    is_moved = starter.hand.ticks_since_moved is some(ticks) and ticks <= 30
    gained = if is_moved and starter.hand.entry is not none { starter.vented() } else { 0 }
    if starter.events.has(:touched) {
      now.stirred_out == gained
    } else {
      before is some(was)
        and now.stirred_out == was.stirred_out + gained
        and now.trapped == was.trapped
    }
  }

  if not starter.can_score_with(:spoon) { return none }
  var stir = if starter.events.has(:touched) { Stir.begun(starter) } else { try before }
  if starter.hand.entry is none {
    stir.has_let_go = true
  } else if starter.hand.was_just_moved() {
    stir.stirred_out += starter.vented()
  }

  stir
}

// A stir counts what its first tick has vented, so that's part of what there was to stir out.
fn Stir.begun(starter: Starter) -> Stir {
  Stir { trapped: starter.gas.trapped() + starter.vented() }
}

pub fn Stir.is_earned(self) -> Bool {
  // A stir is earned on letting go, by getting out at least half of 2,000 units or more.
  claim result == (@has_let_go and 2000 <= @trapped <= 2 * @stirred_out)

  had_enough_gas = @trapped >= 2000
  @has_let_go and had_enough_gas and 2 * @stirred_out >= @trapped
}
