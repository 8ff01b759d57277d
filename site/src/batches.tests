// Jars for the tests to work on.
import ./starter { Starter }

// Leaves a starter alone, at a minute to a tick.
pub fn leave(edit starter: Starter, hours: Int) {
  for _ in 0..hours * 60 { starter.step(1.0 / 60.0) }
}

pub fn aged(hours: Int, seed: Int = 1) -> Starter {
  var starter = Starter(seed)
  leave(edit starter, hours)
  starter
}
