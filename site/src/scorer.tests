// Keeps the score for a stir and a thump from README.md's words, with its own figures. A stir goes
// by the count of gas and by where the hand was aimed, and not by what the notebook reads.
import ./hand { Hand }
import ./point { Point }
import ./starter { Starter, fermented }

// `trapped` is none unless a stir is under way. `moved_at` is the tick after the latest move.
// `is_held_over` is true if the latest press came before the end of a pour.
pub data Scorer {
  now: Int = 0,
  aim: Point = Hand {}.aim,
  moved_at: Int? = none,
  is_held_over: Bool = false,
  trapped: Int? = none,
  stirred_out: Int = 0,
  has_earned_stir: Bool = false,
  walls_broken: Int = 0,
}

pub fn Scorer.step(edit self, edit starter: Starter, hours: F64) {
  after_yeast = fermented(starter, hours)
  starter.step(hours)
  @now += 1
  if sent_to(after_yeast.hand, after_yeast.hand.aim) != sent_to(after_yeast.hand, @aim) {
    @moved_at = @now
  }

  @aim = after_yeast.hand.aim
  @score_stir(after_yeast, starter)
  @score_thump(after_yeast, starter)
}

// A tool that's in the paste goes only so shallow and so deep, wherever it's aimed.
fn sent_to(hand: Hand, aim: Point) -> Point {
  entry = hand.entry else return aim
  deepest = if hand.tool == :spoon { 380.0 } else { 100.0 }
  Point(aim.x, min(max(aim.y, entry + 60.0), min(entry + deepest, -64.0)))
}

// Whatever the pockets lose after the yeast's turn has burst or been opened.
fn Scorer.score_stir(edit self, after_yeast: Starter, after: Starter) {
  if after_yeast.hand.entry is none and after.hand.entry is not none {
    @trapped = after_yeast.gas.trapped()
    @stirred_out = 0
    @has_earned_stir = false
  }

  if after_yeast.hand.push_left == 0.45 { @is_held_over = false }
  if after_yeast.pour.seconds_left > 0.0 { @is_held_over = true }
  if after.hand.tool != :spoon or @is_held_over { @trapped = none }
  trapped = @trapped else return
  if after.hand.entry is none {
    @has_earned_stir = trapped >= 2000 and F64(@stirred_out) >= F64(trapped) / 2.0
    @trapped = none
  } else if @moved_at is some(then) and @now - then < 30 {
    @stirred_out += after_yeast.gas.trapped() - after.gas.trapped()
  }
}

// A wall can be the thump's only if the hand is out of the paste, and has left no strain in it.
fn Scorer.score_thump(edit self, after_yeast: Starter, after: Starter) {
  if after_yeast.jolt == 1.0 { @walls_broken = 0 }
  if after.jolt == 0.0 or after_yeast.hand.entry is not none or after.hand.entry is not none {
    return
  }

  expect after_yeast.paste.parcels.all(parcel => parcel.strain == 0.0)
  @walls_broken += after.events.count(event => event is :joined(_))
}
