// The pour that follows a feed. Its stages, in seconds from the press, are:
//
//   0 to 1.5      The knocked-back pockets deflate, while the fresh paste is on its way down.
//   2.5 to 3.4    The paste is leveled, as the last of it lands.
//   last tick     The fresh paste knits, and stops being runny.
//
// The hand stands aside from start to end.
import ./paste { tick }

const whole_seconds = 3.4
const deflating_seconds = 1.5
const leveling_seconds = 0.9

pub type Pour { pub readonly seconds_left: F64 }

pub fn Pour.begun() -> Pour { Pour { seconds_left: whole_seconds } }
pub fn Pour.over() -> Pour { Pour { seconds_left: 0.0 } }

pub fn Pour.pass_a_tick(edit self) { @seconds_left = max(0.0, @seconds_left - tick) }

pub fn Pour.is_under_way(self) -> Bool { @seconds_left > 0.0 }

// This stops rising once the pour is over.
pub fn Pour.seconds_gone(self) -> F64 { whole_seconds - @seconds_left }

// The seconds that pockets still have to deflate in, or none once that stage is over.
pub fn Pour.deflating_left(self) -> F64? {
  seconds = deflating_seconds - @seconds_gone()
  if seconds > 0.0 { seconds } else { none }
}

pub fn Pour.is_leveling(self) -> Bool { @is_under_way() and @seconds_left < leveling_seconds }
pub fn Pour.is_in_last_tick(self) -> Bool { @is_under_way() and @seconds_left <= tick }
