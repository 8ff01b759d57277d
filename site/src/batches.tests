// Jars for the tests to work on, and the usual things to do to them.
import math { tau }
import ./culture { Age, Flour }
import ./kitchen { under_way }
import ./loaf { Loaf }
import ./paste { tick }
import ./point { Point }
import ./probe { Tool }
import ./starter { Starter }

// Leaves a starter alone, at a minute to a tick.
pub fn leave(edit starter: Starter, hours: Int) {
  for _ in 0..hours * 60 { starter.step(1.0 / 60.0) }
}

pub fn aged(hours: Int, seed: Int = 1) -> Starter {
  var starter = Starter(seed)
  leave(edit starter, hours)
  starter
}

// The first screen's jar, left at the fast speed until this many hours since it was fed.
pub fn left_until(hours: Int, seed: Int = 1) -> Starter {
  var starter = under_way(seed)
  for _ in 0..(hours - 3) * 150 { starter.step(0.4 * tick) }
  starter
}

// A jar that has just been fed, which is how the player gets any flour but white.
pub fn fed(flour: Flour, seed: Int = 1) -> Starter {
  var starter = Starter(seed)
  starter.feed(flour)
  finish_pouring(edit starter)
  starter
}

// Each flour ages at its own pace. A batch is young down to 0.9, and sour from 0.36.
pub fn leave_until(edit starter: Starter, freshness: F64) {
  while starter.culture.freshness > freshness { starter.step(1.0 / 60.0) }
}

// Lets things move, while no hours pass.
pub fn rest(edit starter: Starter, ticks: Int) {
  for _ in 0..ticks { starter.step(0.0) }
}

pub fn finish_pouring(edit starter: Starter) {
  while starter.is_being_fed() { starter.step(0.0) }
}

// The quickest press, wherever the hand is aimed.
pub fn click(edit starter: Starter) {
  starter.hand.press()
  starter.hand.release()
}

// Holds the hand down in the middle of the jar for a second and a half, and then lets go.
pub fn prod(edit starter: Starter) {
  starter.hand.aim_at(Point(0.0, -50.0))
  starter.hand.press()
  rest(edit starter, 90)
  starter.hand.release()
}

// A point on a circle that's two thirds as wide as the jar.
pub fn on_circle(center_y: F64, angle: F64) -> Point {
  Point(0.0, center_y) + Point.toward(angle) * 100.0
}

// Where the hand is after so many ticks of a hard stir, which goes round in about 1.25 seconds.
pub fn circling(moment: Int) -> Point { on_circle(-170.0, F64(moment) / 12.0) }

// This circle is centered on the rubber band, and takes exactly 1.25 seconds. The tests of splashes
// keep it, since their seeds were picked to splash on just this path.
pub fn round_the_band(moment: Int) -> Point { on_circle(-177.0, F64(moment) * tau / 75.0) }

// Drags a tool along a path, while no hours pass, and then lets go.
pub fn drag(edit starter: Starter, tool: Tool, path: fn(Int) -> Point, seconds: Int) {
  starter.hand.tool = tool
  starter.hand.press()
  for moment in 0..seconds * 60 {
    starter.hand.aim_at(path(moment))
    starter.step(0.0)
  }

  starter.hand.release()
}

// A white loaf whose holes each have `largest` units, but for a first that has any remainder.
pub fn loaf_of(age: Age, gas: Int, largest: Int, hours: F64 = 10.0) -> Loaf {
  var holes = List.filled(gas / largest, largest)
  if gas % largest > 0 { holes.insert(0, gas % largest) }
  Loaf(:white, age, hours, holes)
}
