// The player's hand. It comes down from above, hovers over the paste, and pushes in when it's told.
import ./air { Air }
import ./jar
import ./point { Point }
import ./probe { Probe, Tool, tool_radius }

// At this y, the hand is out of sight.
pub const away = -760.0

// The tip stops at this y, which leaves room for paste under it.
const lowest: F64 = jar.floor - 50.0

const speed_in_air = 1700.0

// The hand's speed is its distance from its goal, times one of these.
const gentle_pull = 6.0
const firm_pull = 14.0

// The hand goes away after this many seconds with nothing to do.
const seconds_until_leaving = 1.8

// The hand counts as moving for this many ticks after the player moves it, which is half a second.
const ticks_in_a_move = 30

// `tip` is where the hand is, and `aim` is where the player wants it. `entry` is the y at which it
// went into the paste. `push_left` is in seconds, and makes even the quickest click a whole poke.
// `ticks_since_moved` is none until the player first moves it. `has_stood_aside` is true from a
// pour until the next press.
pub data Hand {
  tool: Tool = :finger,
  tip: Point = Point(0.0, away),
  velocity: Point = Point {},
  aim: Point = Point(0.0, -150.0),
  entry: F64? = none,
  is_down: Bool = false,
  push_left: F64 = 0.0,
  seconds_idle: F64 = seconds_until_leaving,
  ticks_since_moved: Int? = none,
  has_stood_aside: Bool = false,
}

pub fn Hand.aim_at(edit self, point: Point) {
  before = @reachable_aim()
  @aim = Point(point.x.clamp(-108.0, 108.0), point.y.clamp(jar.rim - 100.0, jar.floor))
  @seconds_idle = 0.0

  // A held Space aims the hand without moving it, and so does a drag beyond its reach.
  if @reachable_aim() != before { @ticks_since_moved = 0 }
}

fn Hand.reachable_aim(self) -> Point {
  if @entry is some(top) { @goal_below(top) } else { @aim }
}

pub fn Hand.was_just_moved(self) -> Bool {
  @ticks_since_moved is some(ticks) and ticks <= ticks_in_a_move
}

pub fn Hand.press(edit self) {
  @is_down = true
  @push_left = 0.45
  @has_stood_aside = false
}

pub fn Hand.release(edit self) { @is_down = false }

// When the paste gives way under it, the hand can't help going on further.
pub fn Hand.stumble(edit self) {
  entry = @entry else return
  if @tool != :finger or @tip.y > lowest - 10.0 { return }
  @entry = max(entry, @tip.y + 25.0)
  @push_left = 0.6
}

pub fn Hand.is_pushing(self) -> Bool { @is_down or @push_left > 0.0 }
fn Hand.is_wanted(self) -> Bool { @is_pushing() or @seconds_idle < seconds_until_leaving }
pub fn Hand.needs_the_lid_open(self) -> Bool { @is_wanted() or @tip.y > -560.0 }

// The arm leans toward the middle of the jar by this angle, to keep the fist clear of the glass.
pub fn Hand.lean(self) -> F64 { -@tip.x / 480.0 }

pub fn Hand.move(edit self, air: Air, lid_angle: F64, seconds: F64) {
  surface = air.surface_at(@tip.x)
  if not @is_pushing() { @entry = none }
  if @is_pushing() and @entry is none and @tip.y + tool_radius > min(surface, -80.0) {
    @entry = min(surface, @tip.y + tool_radius)
  }

  if @entry is some(entry) {
    // If the paste caves in, the hand follows it down.
    @entry = max(entry, @brink(air) - 45.0)
    @push_left -= seconds
  }

  @count_time(seconds)
  goal = if @is_wanted() and lid_angle > 0.9 { @goal(air) } else { @way_out() }
  is_in_paste = @entry is not none or (not @is_pushing() and @tip.y > @brink(air) - 30.0)
  top_speed = if is_in_paste { 300.0 } else { speed_in_air }
  @head_for(goal, if @is_pushing() { firm_pull } else { gentle_pull }, top_speed, seconds)
}

// Lifts the hand out of the way of a pour, and forgets any click. If it's still held down when the
// pour is over, it goes back in.
pub fn Hand.stand_aside(edit self, seconds: F64) {
  @entry = none
  @push_left = 0.0
  @has_stood_aside = true
  @count_time(seconds)
  @head_for(@way_out(), gentle_pull, speed_in_air, seconds)
}

fn Hand.head_for(edit self, goal: Point, pull: F64, top_speed: F64, seconds: F64) {
  @velocity = ((goal - @tip) * pull).limited_to(top_speed)
  @tip += @velocity * seconds
}

fn Hand.way_out(self) -> Point { Point(@aim.x, away) }

fn Hand.count_time(edit self, seconds: F64) {
  @seconds_idle = if @is_pushing() { 0.0 } else { @seconds_idle + seconds }
  @ticks_since_moved = @ticks_since_moved.map(ticks => ticks + 1)
}

// The hand hovers over the highest paste nearby, or it would sink into the hole that it has made.
fn Hand.brink(self, air: Air) -> F64 {
  [-40.0, 0.0, 40.0].map(offset => air.surface_at(@aim.x * 0.9 + offset)).min() else jar.floor
}

fn Hand.goal(self, air: Air) -> Point {
  if not @is_pushing() { return Point(@aim.x, @brink(air) - 50.0) }
  @goal_below(@entry else air.surface_at(@tip.x))
}

fn Hand.goal_below(self, top: F64) -> Point {
  Point(@aim.x, min(@aim.y.clamp(top + 60.0, top + @tool.deepest), lowest))
}

pub fn Hand.probe(self) -> Probe {
  up = Point(@lean().sin(), -@lean().cos())
  depth = max(0.0, @tip.y - (@entry else @tip.y))
  Probe { tool: @tool, tip: @tip, base: @tip + up * @tool.length, velocity: @velocity, depth }
}
