// Jars for the tests to work on.
import ./point { Point }
import ./starter { Starter }

// Leaves a starter alone, at a minute to a tick.
pub fn leave(edit starter: Starter, hours: Int) {
  for _ in 0..hours * 60 { starter.step(1.0 / 60.0) }
}

pub fn aged(hours: Int, seed: Int = 1) -> Starter {
  var starter = Starter(seed)
  leave(edit starter, hours)
  starter
}

// Lets things move, while no hours pass.
pub fn rest(edit starter: Starter, ticks: Int) {
  for _ in 0..ticks { starter.step(0.0) }
}

// Holds the hand down in the middle of the jar for a second and a half, and then lets go.
pub fn prod(edit starter: Starter) {
  starter.hand.aim_at(Point(0.0, -50.0))
  starter.hand.press()
  rest(edit starter, 90)
  starter.hand.release()
}
