// What the page says about the state of the jar.
import ./starter { Starter }

pub table Mood     | title: Str          | advice: Str {
  feeding          | "Being fed"         | "Most of the old batch goes out, and fresh paste comes in."
  waking           | "Waking up"         | "The first gas dissolves. Speed up the hours to see pockets."
  springy          | "Young and springy" | "Go on, prod it. It’ll bounce back."
  lively           | "Lively"            | "Its walls are stretching thin. Could you leave it alone?"
  sluggish         | "Lively"            | "It’s sluggish in the cool, and may not reach its lid. Try a warmer kitchen."
  lifting          | "Lifting its lid"   | "It has run out of jar. Stir it down, or stand back."
  ripe_and_lifting | "Lifting its lid"   | "It’s ripe, and has run out of jar. Bake it now."
  ripe             | "Ripe"              | "A baker would use it now. You could thump it instead."
  fragile          | "Old and fragile"   | "Acid has eaten its walls. One good prod should do it."
  spent            | "Flat and hungry"   | "It has had a long day. Feed it, and it’ll go again."
}

pub fn of(starter: Starter) -> Mood {
  if starter.is_being_fed() { return :feeding }
  match starter.culture.age() {
    :sour => if starter.rise() > 1.3 { :fragile } else { :spent }
    :ripe if starter.is_lifting_lid() => :ripe_and_lifting
    _ if starter.is_lifting_lid() => :lifting
    :young => if starter.gas.trapped() == 0 { :waking } else { :springy }
    :lively => if starter.warmth == :cool { :sluggish } else { :lively }
    :ripe => :ripe
  }
}

pub fn time_text(hours: F64) -> Text {
  minutes = (hours * 60.0).round().to_int_clamped()
  "{minutes / 60}h {(minutes % 60).zero_pad(2)}m"
}

expect time_text(2.1) == "2h 06m"
expect time_text(25.999) == "26h 00m"
