// A thump is scored by the walls that fail while the jar shakes.
import ../starter { Starter }

const walls_to_break = 30

// `walls_broken` is the latest thump's count. `was_hand_in` is from the tick before.
pub type Thump { pub readonly walls_broken: Int = 0, was_hand_in: Bool = false }

pub fn Thump.new() -> Thump { Thump {} }

pub fn Thump.after_tick(self, starter: Starter) -> Thump {
  // A thump gains no walls while a finger or a spoon is in the paste.
  claim if starter.hand.entry is not none {
    result.walls_broken == if starter.events.has(:thumped) { 0 } else { @walls_broken }
  }

  var walls_broken = if starter.events.has(:thumped) { 0 } else { @walls_broken }

  // Walls fail before the hand moves, so in the tick when it lets go, they still bear its strain.
  is_hand_in = starter.hand.entry is not none
  if starter.jolt > 0.0 and not is_hand_in and not @was_hand_in {
    walls_broken += starter.events.count(event => event is :joined(_))
  }

  Thump { walls_broken, was_hand_in: is_hand_in }
}

pub fn Thump.is_earned(self) -> Bool {
  claim result == (@walls_broken >= 30)

  @walls_broken >= walls_to_break
}
