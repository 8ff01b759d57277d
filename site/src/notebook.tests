import random
import ./batches { aged, circling, click, fed, leave_until, rest, round_the_band }
import ./culture { Flour }
import ./jar
import ./kitchen { Speed, under_way }
import ./paste { tick }
import ./play { play_without_aiming }
import ./point { Point }
import ./scorer { Scorer }
import ./starter { flat_depth }

fn Notebook.follow(edit self, edit starter: Starter, ticks: Int, hours: F64 = 0.0) {
  for _ in 0..ticks {
    starter.step(hours / F64(ticks))
    @watch(starter)
  }
}

test "a prod is a bounce or a cave-in, depending on the batch" {
  (hours, deed) = each((3, Deed.bounce), (16, Deed.cave_in))
  var starter = aged(hours), notebook = Notebook()
  click(edit starter)
  notebook.follow(edit starter, 400)
  expect [Deed.bounce, Deed.cave_in, Deed.stir].filter(it => notebook.done.has(it)) == [deed]
}

test "a bounce is ticked off once the surface is back, with any flour" {
  set_time_limit(5m)
  var starter = fed(each(Flour.all)), notebook = Notebook()
  leave_until(edit starter, 0.96)
  rest(edit starter, 60)
  surface = starter.air.surface_at(0.0)
  click(edit starter)
  for _ in 0..180 {
    notebook.follow(edit starter, 1)
    if notebook.done.has(:bounce) { expect starter.air.surface_at(0.0) < surface + 35.0 }
  }

  expect notebook.done == Set.of([Deed.bounce])
}

test "young paste that keeps its gas and its dent hasn't bounced" {
  // Paste that has been neither poured nor rested has no grip. The page never shows any.
  var starter = Starter(1), notebook = Notebook()
  rest(edit starter, 60)
  surface = starter.air.surface_at(0.0)
  click(edit starter)
  notebook.follow(edit starter, 400)
  expect starter.culture.age() == :young and starter.gas.escaped == 0
  expect starter.air.surface_at(0.0) > surface + 30.0
  expect notebook.done.is_empty()
}

test "a second click that comes at once doesn't lose a cave-in" {
  set_time_limit(5m)
  var starter = aged(16), notebook = Notebook()
  click(edit starter)
  while starter.hand.is_pushing() { notebook.follow(edit starter, 1) }
  notebook.follow(edit starter, 10)
  expect not notebook.done.has(:cave_in)
  click(edit starter)
  notebook.follow(edit starter, 400)
  expect notebook.done.has(:cave_in)
}

test "a finger that's held past the end of a pour goes in, but only a fresh press bounces" {
  set_time_limit(5m)
  var starter = aged(3), notebook = Notebook()
  starter.feed(:white)
  notebook.follow(edit starter, 100)
  starter.hand.press()
  notebook.follow(edit starter, 100)
  expect starter.is_being_fed() and starter.hand.tip.y < -700.0
  notebook.follow(edit starter, 60)
  expect starter.hand.tip.y > jar.floor - flat_depth + 30.0
  starter.hand.release()
  notebook.follow(edit starter, 300)
  expect notebook.done.is_empty()
  click(edit starter)
  notebook.follow(edit starter, 240)
  expect notebook.done == Set.of([Deed.bounce])
}

test "a batch that's left alone only lifts its lid and spills" {
  var starter = aged(0), notebook = Notebook()
  notebook.follow(edit starter, 1800, hours: 24.0)
  expect notebook.done == Set.of([Deed.lift, Deed.creep])
}

// The first screen's jar, raced to this many hours since it was fed.
fn Notebook.race_to(edit self, hours: F64, seed: Int) -> Starter {
  var starter = under_way(seed)
  @follow(edit starter, ((hours - 3.0) * 60.0).to_int_clamped(), hours: hours - 3.0)
  starter
}

fn Notebook.has_let_it_rise(self) -> Bool { @done.has(:lift) or @done.has(:creep) }

fn Notebook.circle(edit self, edit starter: Starter) {
  starter.hand.press()
  for moment in 0..480 {
    starter.hand.aim_at(round_the_band(moment))
    @follow(edit starter, 1)
  }

  starter.hand.release()
}

// Thumps forty times in ten seconds, and waits for twelve. It returns whether paste lifted the lid.
fn Notebook.drum(edit self, edit starter: Starter) -> Bool {
  var was_lifted = false
  for moment in 0..600 + 720 {
    if moment < 600 and moment % 15 == 0 { starter.thump() }
    @follow(edit starter, 1)
    if starter.is_lifting_lid() { was_lifted = true }
  }

  was_lifted
}

test "drumming at six hours doesn't count as letting it lift its lid" {
  set_time_limit(5m)
  var notebook = Notebook(), starter = notebook.race_to(6.0, each(1..=3))
  expect notebook.drum(edit starter) and not notebook.has_let_it_rise()
}

test "a splash that slides past the band doesn't count as letting it creep down" {
  set_time_limit(5m)
  var notebook = Notebook(), starter = notebook.race_to(5.5, each(11, 17))
  notebook.circle(edit starter)
  notebook.follow(edit starter, 720)
  expect max(starter.smears.left, starter.smears.right) > -177.0
  expect not notebook.has_let_it_rise()
}

// The twin has the same hours and is left alone, so it shows how far the batch has really risen.
test "while a batch would be below the rim if left alone, no play earns either deed for rising" {
  set_time_limit(5m)
  seed = each(1..=12)
  var dice = random.new(seed), notebook = Notebook()
  var starter = notebook.race_to(5.0 + 1.7 * dice.float(), seed), twin = copy starter
  hours = [0.0, 0.0, 0.15][seed % 3] * tick
  starter.hand.tool = if seed % 4 == 0 { :spoon } else { :finger }
  for moment in 0..900 {
    if hours > 0.0 { twin.step(hours) }
    if twin.rise() >= 2.15 { break }
    match dice.below(200) {
      0..=9 => if seed % 2 == 1 { starter.thump() }
      10..=15 => if moment < 600 { starter.hand.press() }
      16..=17 => starter.hand.release()
      else => if starter.hand.is_down { starter.hand.aim_at(round_the_band(moment)) }
    }

    notebook.follow(edit starter, 1, hours: hours)
    expect not notebook.has_let_it_rise()
  }
}

test "left alone, it lifts its lid at about seven and a half hours, and then creeps down" {
  set_time_limit(5m)
  (speed, crept_by) = each((Speed.slow, 11.0), (Speed.fast, 14.0), (Speed.racing, 20.0))
  var starter = under_way(each(2, 3)), notebook = Notebook(), was_lifted = false
  while not notebook.done.has(:creep) {
    notebook.follow(edit starter, 1, hours: speed.hours_a_second * tick)
    if starter.is_lifting_lid() { was_lifted = true }
    expect notebook.done.has(:lift) == was_lifted
    expect starter.culture.hours.is_near(7.5, 0.4) or was_lifted == (starter.culture.hours > 7.5)
    expect starter.culture.hours < crept_by
  }
}

test "a batch that has risen can creep down at Pause" {
  set_time_limit(5m)
  var notebook = Notebook(), starter = notebook.race_to(12.0, each(2, 3))
  expect notebook.done == Set.of([Deed.lift])
  notebook.follow(edit starter, 720)
  expect notebook.done == Set.of([Deed.lift, Deed.creep])
}

test "a batch that was splashed about earns both deeds once it has risen, and a feed starts over" {
  set_time_limit(5m)
  var notebook = Notebook(), starter = notebook.race_to(5.5, 11)
  notebook.circle(edit starter)
  notebook.follow(edit starter, 720)
  notebook.follow(edit starter, 750, hours: 5.0)
  expect notebook.done.has(:lift) and notebook.done.has(:creep)

  notebook.done = Set()
  starter.feed(:white)
  while starter.is_being_fed() { notebook.follow(edit starter, 1) }
  while starter.rise() < 2.05 { notebook.follow(edit starter, 1, hours: tick) }
  expect notebook.drum(edit starter) and not notebook.has_let_it_rise()
}

test "a thump only counts if it breaks enough walls" {
  (hours, counts) = each((3, false), (7, true))
  var starter = aged(hours), notebook = Notebook()
  starter.thump()
  notebook.follow(edit starter, 60)
  expect notebook.done.has(:rattle) == counts
}

test "stirring counts, unless it was a feed that took the gas away" {
  is_fed = each(false, true)
  var starter = aged(6), notebook = Notebook()
  starter.hand.tool = :spoon
  starter.hand.press()
  for moment in 0..480 {
    starter.hand.aim_at(circling(moment))
    notebook.follow(edit starter, 1)
    if is_fed and moment == 60 { starter.feed(:white) }
  }

  starter.hand.release()
  notebook.follow(edit starter, 60)
  expect notebook.done.has(:stir) != is_fed
}

// Stirs hard for eight seconds and lets go. It returns the units that puffed out.
fn Notebook.stir_hard(
  edit self,
  edit starter: Starter,
  speed: Speed,
  thump_at: Int? = none,
) -> Int {
  var puffed = 0
  starter.hand.tool = :spoon
  starter.hand.press()
  for moment in 0..480 {
    starter.hand.aim_at(circling(moment))
    if moment == thump_at { starter.thump() }
    @follow(edit starter, 1, hours: speed.hours_a_second * tick)
    puffed += starter.vented()
  }

  starter.hand.release()
  @follow(edit starter, 1)
  puffed
}

test "a hard stir counts at every speed, however much gas the yeast makes meanwhile" {
  set_time_limit(5m)
  var starter = aged(6), notebook = Notebook()
  trapped = starter.gas.trapped()
  expect notebook.stir_hard(edit starter, each(Speed.all)) > trapped / 2
  expect notebook.done.has(:stir)
}

test "a hard stir gets too little out of a four-hour batch" {
  set_time_limit(5m)
  var starter = aged(4, seed: each(1, 2)), notebook = Notebook()
  expect F64(starter.gas.trapped()).is_near(6000.0, 50.0)
  expect 1450 < notebook.stir_hard(edit starter, :paused) < 2550
  expect not notebook.done.has(:stir)
}

test "a thump in the middle of a stir isn't credited with the spoon's walls" {
  set_time_limit(5m)
  var starter = aged(5), notebook = Notebook()
  _ = notebook.stir_hard(edit starter, :paused, thump_at: each(45, 60, 90, 240))
  expect not notebook.done.has(:rattle)
}

// The last three aim the hand again and again, without moving it.
type Steering = circles | nudges | nothing | same_place | past_the_glass | over_the_paste

fn steer(edit starter: Starter, how: Steering, moment: Int) {
  wobble = F64(moment % 7)
  match how {
    :circles => starter.hand.aim_at(circling(moment))
    :nudges => if moment % 40 == 0 { starter.hand.aim_at(circling(moment)) }
    :nothing => {}
    :same_place => starter.hand.aim_at(starter.hand.aim)
    :past_the_glass => starter.hand.aim_at(Point(200.0 + wobble, -100.0))
    :over_the_paste => starter.hand.aim_at(Point(0.0, -450.0 + wobble))
  }
}

test "in any play, at any speed, deeds are ticked off just when the scorer says" {
  set_time_limit(5m)
  hours = each(Speed.all).hours_a_second * tick
  var stirred = Set<Int>(), rattled = Set<Int>()
  for seed in 1..=8 {
    var starter = aged(3 + seed, seed: seed), dice = random.new(seed), how = Steering.circles
    var notebook = Notebook(), scorer = Scorer {}
    starter.hand.tool = :spoon
    for moment in 0..600 {
      if moment % 50 == 0 {
        how = if dice.chance(0.4) { :circles } else { Steering.all[dice.below(6)] }
      }

      play_without_aiming(edit starter, edit dice)
      steer(edit starter, how, moment)
      scorer.step(edit starter, hours)

      // Each try has to earn its deed afresh.
      if starter.events.has(:touched) { _ = notebook.done.swap_remove(:stir) }
      if starter.events.has(:thumped) { _ = notebook.done.swap_remove(:rattle) }
      notebook.watch(starter)
      expect (seed, moment, notebook.done.has(:stir)) == (seed, moment, scorer.has_earned_stir)
      if scorer.trapped is some(trapped) {
        expect notebook.stir?.trapped == trapped
          and notebook.stir?.stirred_out == scorer.stirred_out
      }

      expect notebook.thump.walls_broken == scorer.walls_broken
      expect notebook.done.has(:rattle) == (scorer.walls_broken >= 30)
      if scorer.has_earned_stir { stirred.add(seed) }
      if scorer.walls_broken >= 30 { rattled.add(seed) }
    }
  }

  expect 0 < stirred.size < 8 and 0 < rattled.size < 8
}
