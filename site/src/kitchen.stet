// The page's state, and everything that the player can do to it.
import storage
import ./culture { Flour, Warmth }
import ./loaf { Loaf }
import ./notebook { Notebook }
import ./oven
import ./paste { tick }
import ./point { Point }
import ./probe { Tool }
import ./puffs { Puff }
import ./rules
import ./shelf { Shelf }
import ./smears { Smears }
import ./sound
import ./starter { Starter }

pub table Speed | label: Str | hours_a_second: F64 {
  paused        | "Pause"    | 0.0
  slow          | "Slow"     | 0.15
  fast          | "Fast"     | 0.4
  racing        | "Race"     | 1.0
}

pub var starter = under_way(Random.below(1_000_000))
pub var speed = Speed.slow
pub var next_flour = Flour.white
pub var mischief = Notebook()
pub var breaths: List<Puff> = []

// The whole jar as it was before the latest feed, which fades from the picture as the pour begins.
pub var old_jar: Starter? = none

// The page says for itself when this can't be saved, since the usual notice would cover the
// controls.
live saved = storage.slot("shelf", Shelf(), shows_notice: false)
pub live loaves = @saved.value
pub live is_shelf_unsaved = @saved.has_failed

// No hours pass while a loaf is open. The count tells one opening from the next.
pub var open_loaf: Loaf? = none
pub var times_opened = 0

// The time of day, in hours.
pub var hour = 9.0

// Time that has passed on the screen, but is still short of a whole tick.
var seconds_owed = 0.0

// The page opens on a batch that was fed three hours ago, so that there's something to see.
pub fn under_way(seed: Int) -> Starter {
  var batch = Starter(seed)
  for _ in 0..60 { batch.step(0.05) }

  // Rising that fast throws the paste about, so this lets it settle and wipes the glass.
  for _ in 0..20 { batch.step(0.0) }
  batch.smears = Smears()
  batch
}

// A slow or hidden tab loses time, rather than freezing to catch up.
pub fn pass(seconds: F64) {
  @seconds_owed += min(seconds, 3.0 * tick)
  while @seconds_owed > tick / 2.0 {
    @seconds_owed -= tick
    is_waiting = @starter.is_being_fed() or @open_loaf is not none
    hours = if is_waiting { 0.0 } else { @speed.hours_a_second * tick }
    @hour = (@hour + hours).floor_mod(24.0)
    @starter.step(hours)
    react()
  }
}

fn react() {
  @mischief.watch(@starter)
  puffs.drift(edit @breaths, tick)
  for event in @starter.events {
    sound.play(event)
    if event is :vented(at, units) { puffs.add(edit @breaths, at, units) }
  }
}

pub fn set_speed(chosen: Speed) { @speed = chosen }
pub fn set_warmth(chosen: Warmth) { @starter.warmth = chosen }

pub fn choose_flour(chosen: Flour) { @next_flour = chosen }

pub fn feed() {
  claim identical(@starter, rules.fed(old @starter, @next_flour))

  keep_the_old_jar()
  @starter.feed(@next_flour)
}

// A feed or a bake does nothing during a pour, so the jar that's still fading stays.
fn keep_the_old_jar() {
  if not @starter.is_being_fed() { @old_jar = @starter }
}

pub fn bake() {
  loaf = feed_and_bake() else return
  @mischief.note_bake(loaf)
  @saved.change(it => it.add(loaf))
  open(loaf)
}

// This is apart from the saving, since a proof can't follow a var past that.
fn feed_and_bake() -> Loaf? {
  claim identical(@starter, rules.fed(old @starter, @next_flour))

  keep_the_old_jar()
  oven.bake(edit @starter, @next_flour)
}

pub fn open(loaf: Loaf) {
  claim identical(@starter, old @starter) and identical(@mischief, old @mischief)

  @open_loaf = loaf
  @times_opened += 1
}

pub fn close_loaf() {
  claim identical(@starter, old @starter)

  @open_loaf = none
}

pub fn pick_up(tool: Tool) { @starter.hand.tool = tool }
pub fn thump() { @starter.thump() }
pub fn aim_at(point: Point) { @starter.hand.aim_at(point) }
pub fn press() { @starter.hand.press() }
pub fn release() { @starter.hand.release() }
