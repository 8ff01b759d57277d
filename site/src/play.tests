// Four kinds of random play. Each has its own odds, which suit what its test looks for.
import random { Rng }
import ./batches { click, leave }
import ./culture { Flour, Warmth }
import ./point { Point }
import ./probe { Tool }
import ./starter { Starter }

// One move of any kind, which may aim far outside the jar, feed it, or leave it for an hour.
pub fn do_anything(edit starter: Starter, edit dice: Rng) {
  match dice.below(20) {
    0..=5 => starter.hand.aim_at(Point(dice.float() - 0.5, dice.float() - 0.8) * 900.0)
    6..=8 => starter.hand.press()
    9..=10 => starter.hand.release()
    11..=12 => starter.hand.tool = if dice.chance(0.5) { :spoon } else { :finger }
    13..=14 => starter.thump()
    15 => starter.feed(Flour.all[dice.below(3)])
    16 => starter.warmth = Warmth.all[dice.below(3)]
    else => leave(edit starter, 1)
  }
}

// One tick's worth of play, which keeps mostly to the middle of the jar, where a pour comes down.
// It never feeds.
pub fn play_in_the_stream(edit starter: Starter, edit dice: Rng, is_drumming: Bool) {
  if is_drumming and dice.chance(0.2) { starter.thump() }
  match dice.below(100) {
    0..=5 => starter.hand.aim_at(Point(dice.float() * 60.0 - 30.0, dice.float() * -500.0))
    6..=7 => starter.hand.aim_at(Point(dice.float() - 0.5, -dice.float()) * 400.0)
    8..=9 => starter.hand.press()
    10..=13 => starter.hand.release()
    14 => starter.hand.tool = Tool.all[dice.below(2)]
    else => {}
  }
}

// One tick's worth of play, for a test that steers the hand itself. It favors long pushes with the
// spoon and seldom feeds, so that some stirs are earned.
pub fn play_without_aiming(edit starter: Starter, edit dice: Rng) {
  match dice.below(2400) {
    0..=79 => starter.hand.press()
    80..=95 => starter.hand.release()
    96..=125 => starter.hand.tool = :spoon
    126..=129 => starter.hand.tool = :finger
    130..=169 => starter.thump()
    170 => starter.feed(:white)
    else => {}
  }
}

pub type QuickMove = thump | prod | stir | feed_and_thump

// The test chooses the move, so that it can repeat it. Only the aim is random.
pub fn make_quick_move(edit starter: Starter, move: QuickMove, edit dice: Rng) {
  match move {
    :thump => starter.thump()
    :prod | :stir => {
      starter.hand.tool = if move == :stir { :spoon } else { :finger }
      starter.hand.aim_at(Point(dice.float() - 0.5, -dice.float()) * 400.0)
      click(edit starter)
    }
    :feed_and_thump => {
      starter.feed(:white)
      starter.thump()
    }
  }
}
