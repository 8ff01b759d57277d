// Jars for the tests to work on.
import math { tau }
import ./culture { Age, Flour }
import ./kitchen { under_way }
import ./loaf { Loaf }
import ./paste { tick }
import ./point { Point }
import ./starter { Starter }

// Leaves a starter alone, at a minute to a tick.
pub fn leave(edit starter: Starter, hours: Int) {
  for _ in 0..hours * 60 { starter.step(1.0 / 60.0) }
}

pub fn aged(hours: Int, seed: Int = 1) -> Starter {
  var starter = Starter(seed)
  leave(edit starter, hours)
  starter
}

// The first screen's jar, left at the fast speed until this many hours since it was fed.
pub fn left_until(hours: Int, seed: Int = 1) -> Starter {
  var starter = under_way(seed)
  for _ in 0..(hours - 3) * 150 { starter.step(0.4 * tick) }
  starter
}

// A jar that has just been fed, which is how the player gets any flour but white.
pub fn fed(flour: Flour, seed: Int = 1) -> Starter {
  var starter = Starter(seed)
  starter.feed(flour)
  while starter.is_being_fed() { starter.step(0.0) }
  starter
}

// Each flour ages at its own pace. A batch is young down to 0.9, and sour from 0.36.
pub fn leave_until(edit starter: Starter, freshness: F64) {
  while starter.culture.freshness > freshness { starter.step(1.0 / 60.0) }
}

// Lets things move, while no hours pass.
pub fn rest(edit starter: Starter, ticks: Int) {
  for _ in 0..ticks { starter.step(0.0) }
}

// Holds the hand down in the middle of the jar for a second and a half, and then lets go.
pub fn prod(edit starter: Starter) {
  starter.hand.aim_at(Point(0.0, -50.0))
  starter.hand.press()
  rest(edit starter, 90)
  starter.hand.release()
}

// Stirs hard for eight seconds, while no hours pass, and then lets go.
pub fn stir_hard(edit starter: Starter) {
  starter.hand.tool = :spoon
  starter.hand.press()
  for moment in 0..480 {
    starter.hand.aim_at(Point(0.0, -170.0) + Point.toward(F64(moment) / 12.0) * 100.0)
    starter.step(0.0)
  }

  starter.hand.release()
}

// Where the hand is in circles that are two thirds as wide as the jar, and take 1.25 seconds.
pub fn round_the_band(moment: Int) -> Point {
  Point(0.0, -177.0) + Point.toward(F64(moment) * tau / 75.0) * 100.0
}

// A white loaf whose holes each have `largest` units, but for a first that has any remainder.
pub fn loaf_of(age: Age, gas: Int, largest: Int, hours: F64 = 10.0) -> Loaf {
  var holes = List.filled(gas / largest, largest)
  if gas % largest > 0 { holes.insert(0, gas % largest) }
  Loaf(:white, age, hours, holes)
}
