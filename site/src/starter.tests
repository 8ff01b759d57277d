import ./batches { aged, click, finish_pouring, leave, leave_until, left_until, rest }
import ./kitchen { Speed, under_way }
import ./mood
import ./notebook { Notebook }
import ./parcel { Parcel }
import ./play { QuickMove, do_anything, make_quick_move, play_in_the_stream }
import ./probe { Tool }
import ./referee { Referee }
import ./strands { Strand }

test "the first gas stays dissolved, and the paste stays at the rubber band" {
  starter = aged(1)
  expect starter.gas.dissolved > 1000 and starter.gas.trapped() == 0
  expect starter.rise().is_near(1.0, 0.03)
}

test "pockets lift the paste by about the room that their gas takes" {
  starter = aged(5)
  expect starter.gas.pocket_count() > 100

  // A unit has an area of 3.3, and the jar is 300 wide. Discs don't pack quite tightly.
  lift = (starter.rise() - 1.0) * flat_depth
  expect 0.9 < lift / (F64(starter.gas.trapped()) * 3.3 / 300.0) < 1.2
}

test "a batch that's left alone joins its pockets, bursts them and sinks" {
  var starter = aged(6), joins = 0, vented = 0
  for _ in 0..18 * 60 {
    starter.step(1.0 / 60.0)
    for event in starter.events {
      if event is :joined(_) { joins += 1 }
      if event is :vented(_, units) { vented += units }
    }
  }

  expect joins > 30 and 3000 < vented < starter.gas.escaped
  expect starter.rise() < 1.3
}

test "a lively batch lifts its lid and creeps down the glass" {
  var starter = aged(5, seed: each(1, 2, 3))
  expect starter.paste.lid.angle < 0.001 and starter.paste.spilled() == 0
  leave(edit starter, 3)
  expect starter.culture.age() == :lively and starter.paste.lid.angle > 0.05
  leave(edit starter, 5)
  expect starter.paste.spilled() > 15
}

test "every flour lifts its lid while it's lively, and creeps down the glass, at the slow speed" {
  set_time_limit(5m)
  var starter = aged(10), has_lifted = false
  flour = each(Flour.all)
  starter.feed(flour)
  starter.warmth = if flour == :rye { :warm } else { :mild }
  finish_pouring(edit starter)
  leave_until(edit starter, 0.9)
  while starter.culture.age() != :sour {
    starter.step(0.15 * tick)
    if starter.culture.age() == :lively and starter.is_lifting_lid() { has_lifted = true }
  }

  expect has_lifted and starter.paste.spilled() > 15
  expect max(starter.smears.left, starter.smears.right) > jar.rim + 100.0
}

test "in a mild kitchen, rye doubles but stays in the jar" {
  set_time_limit(5m)
  var starter = aged(10)
  starter.feed(:rye)
  finish_pouring(edit starter)
  leave_until(edit starter, 0.6)
  expect starter.rise() > 2.0
  leave_until(edit starter, 0.36)
  expect starter.paste.spilled() == 0
}

test "in a cool kitchen it stays in the jar" {
  var starter = Starter { ..Starter(1), warmth: :cool }
  leave(edit starter, 24)
  expect starter.paste.spilled() == 0
}

test "a thump breaks the weakest walls, and the rest hold" {
  var starter = aged(7)
  rest(edit starter, 120)
  before = starter.gas.pocket_count()
  starter.thump()
  expect starter.gas.pocket_count() == before
  rest(edit starter, 60)
  expect before / 2 < starter.gas.pocket_count() < before - 10
}

test "drumming on the counter leaves a young batch in its jar" {
  set_time_limit(5m)
  var starter = aged(3)
  for _ in 0..60 {
    starter.thump()
    rest(edit starter, 14)
  }

  expect starter.paste.parcels.count(parcel => jar.holds(parcel.at)) == 850
}

test "when one pocket joins a second and that joins a third, each join is shown as it happened" {
  var starter = Starter(1)
  starter.gas.make(6000)
  for pocket, units in [1000, 1500, 3500] {
    starter.gas.trap(pocket, units)
    at = Point(F64(pocket - 1) * 60.0, -100.0)
    starter.paste.parcels[pocket] = Parcel { at, hollow: 30.0, radius: 30.0 }
  }

  starter.paste.strands = [Strand { first: 0, second: 1 }, Strand { first: 1, second: 2 }]
  starter.step(0.0)
  expect starter.gas.pockets[..3] == [0, 0, 6000]
  expect starter.events == [:joined(2500), :joined(6000)]
  expect starter.paste.parcels[..3].map(parcel => parcel.drains_into) == [some(1), some(2), none]
}

test "a feed clears up the spills and refills the jar, and the batch rises again" {
  var starter = aged(24)
  expect starter.paste.spilled() > 0
  starter.feed(:white)
  rest(edit starter, 300)
  expect starter.paste.parcels.all(parcel => jar.holds(parcel.at))
  expect 0.97 < starter.rise() < 1.05
  leave(edit starter, 7)
  expect starter.rise() > 2.0
}

test "a feed keeps 250 of the 850 parcels and their dissolved gas, and the rest escapes" {
  var starter = aged(7)
  before = copy starter
  starter.feed(:white)
  kept = List
    .filled_by(850, i => i)
    .filter(i => starter.paste.parcels[i].at == before.paste.parcels[i].at)
  expect kept.size == 250
  expect kept.any(i => before.gas.pockets[i] > 0) and starter.gas.pocket_count() == 0
  expect F64(starter.gas.dissolved).is_near(F64(before.gas.dissolved) * 250.0 / 850.0, 1.0)
  expect starter.gas.escaped == before.gas.made - starter.gas.dissolved
}

test "a second feed during the pour does nothing" {
  var starter = aged(3)
  starter.feed(:rye)
  rest(edit starter, 60)
  (culture, escaped) = (starter.culture, starter.gas.escaped)
  starter.feed(:white)
  expect starter.culture == culture and starter.gas.escaped == escaped
}

// How far the highest point of the surface is above the lowest.
fn unevenness(starter: Starter) -> F64 {
  heights = List.filled_by(57, i => starter.air.surface_at(F64(i - 28) * 5.0)).sorted()
  heights[56] - heights[0]
}

test "a pour leaves the paste about level at the rubber band, and all in the jar" {
  set_time_limit(5m)
  (hours, flour, seed) = each((3, Flour.white, 1), (3, Flour.rye, 2), (10, Flour.wholemeal, 3))
  var starter = aged(hours, seed: seed)
  starter.feed(flour)
  finish_pouring(edit starter)
  expect unevenness(starter) <= flat_depth / 4.0 and starter.rise().to_fixed(1) == "1.0"
  speed = each(Speed.all)
  for _ in 0..300 { starter.step(speed.hours_a_second * tick) }
  expect starter.paste.spilled() == 0

  // At a race it has risen for five hours by now, which may make it uneven again.
  if speed != :racing { expect unevenness(starter) <= flat_depth / 4.0 }
}

test "a ripe batch is flat once it's fed, and then rises without caves" {
  set_time_limit(5m)
  var starter = left_until(10, seed: each(1..=6))
  starter.feed(:white)
  finish_pouring(edit starter)
  rest(edit starter, 300)
  expect mood.of(starter) == :waking and starter.rise().to_fixed(1) == "1.0"
  expect starter.gas.pocket_count() == 0 and unevenness(starter) <= flat_depth / 4.0

  for _ in 0..3 * 150 { starter.step(0.4 * tick) }
  expect starter.rise().to_fixed(1) == "1.5" and 6100 <= starter.gas.trapped() <= 6200
  for _ in 0..6 * 150 { starter.step(0.4 * tick) }

  // The ranges are from six other jars, so these may fall a little outside them.
  expect starter.rise().is_near(2.6, 0.15)
  expect 22_200 * 97 <= 100 * starter.gas.trapped() <= 23_200 * 103
  expect 900 <= (starter.gas.pockets.max() else 0) <= 3000
}

test "a feed breaks no walls and earns nothing, with a thump or with a tool held in the paste" {
  set_time_limit(5m)
  var starter = aged(each(3, 10, 14)), notebook = Notebook()
  if each(none, some(Tool.finger), some(Tool.spoon)) is some(tool) {
    starter.hand.tool = tool
    starter.hand.press()
    for _ in 0..90 {
      starter.step(0.0)
      notebook.watch(starter)
    }
  } else {
    starter.thump()
  }

  done = copy notebook.done
  starter.feed(:white)
  gas = copy starter.gas
  for moment in 0..500 {
    if moment == 220 { starter.hand.release() }
    starter.step(0.0)
    notebook.watch(starter)
    expect starter.gas == gas
      and not starter.events.any(event => event is :joined(_) | :vented(_, _))
  }

  expect notebook.done == done
}

test "a young batch's feed lies level at Pause, and a click then bounces off it" {
  set_time_limit(5m)
  var starter = under_way(each(1..=12)), notebook = Notebook()
  starter.feed(:white)
  finish_pouring(edit starter)
  rest(edit starter, 300)
  expect unevenness(starter) <= flat_depth / 4.0
  click(edit starter)
  for _ in 0..240 {
    starter.step(0.0)
    notebook.watch(starter)
  }

  expect notebook.done.has(:bounce)
}

test "a pointer that was just over the jar, or a click in the stream, leaves the pour level" {
  set_time_limit(5m)
  (seed, hover, click_at) = each((1, 30, none), (2, 60, none), (3, 0, some(30)), (4, 0, some(90)))
  var starter = under_way(seed)
  if hover > 0 { starter.hand.aim_at(Point(0.0, -186.0)) }
  rest(edit starter, hover)
  starter.feed(:white)
  if click_at is some(ticks) {
    rest(edit starter, ticks)
    starter.hand.aim_at(Point(0.0, -186.0))
    click(edit starter)
  }

  finish_pouring(edit starter)
  rest(edit starter, 300)
  expect starter.paste.parcels.all(parcel => jar.holds(parcel.at))
  expect unevenness(starter) <= flat_depth / 4.0
}

test "whatever the hand does before or during a pour, it all lands in the jar and earns nothing" {
  set_time_limit(5m)
  seed = each(1..=16)
  var dice = random.new(seed), notebook = Notebook()
  var starter = aged([3, 6, 10, 14][seed % 4], seed: seed)
  is_drumming = seed % 3 == 0
  for _ in 0..dice.below(180) {
    play_in_the_stream(edit starter, edit dice, is_drumming)
    starter.step(0.0)
    notebook.watch(starter)
  }

  done = copy notebook.done
  starter.feed(Flour.all[dice.below(3)])
  while starter.is_being_fed() {
    play_in_the_stream(edit starter, edit dice, is_drumming)
    starter.step(0.0)
    notebook.watch(starter)
  }

  // A hand that's down as the pour ends is held for up to two seconds more.
  held_for = dice.below(120)
  for moment in 0..420 {
    if moment == held_for { starter.hand.release() }
    starter.step(0.0)
    notebook.watch(starter)
  }

  expect starter.paste.parcels.all(parcel => jar.holds(parcel.at))
  expect starter.rise().to_fixed(1) == "1.0" and notebook.done == done
}

test "any rough treatment keeps the rules, and keeps the paste in the kitchen" {
  set_time_limit(5m)
  seed = each(1..=6)
  var starter = aged(8, seed: seed), dice = random.new(seed), referee = Referee {}
  for _ in 0..50 {
    do_anything(edit starter, edit dice)
    hours = [0.0, 0.0, 0.0025, 1.0 / 60.0][dice.below(4)]
    for _ in 0..15 { referee.step(edit starter, hours) }
  }

  expect referee.joined > 0 and referee.burst + referee.opened > 0
  expect starter.paste.parcels.all(
    parcel => parcel.at.x.abs() <= 400.0 and -1500.0 < parcel.at.y < 0.0
  )
}

// A held key comes round about every other tick, and a quick finger every 13 to 20.
test "no move throws a batch out of its jar, however quickly it's repeated" {
  set_time_limit(5m)
  (move, ticks) = (each(QuickMove.all), each(2, 14, 17, 20, 26))
  var starter = aged(each(3, 18)), dice = random.new(ticks)
  held = starter.paste.parcels.count(parcel => jar.holds(parcel.at))
  for _ in 0..600 / ticks {
    make_quick_move(edit starter, move, edit dice)
    rest(edit starter, ticks)
  }

  finish_pouring(edit starter)

  // That leaves room for a few splashes.
  expect starter.paste.parcels.count(parcel => jar.holds(parcel.at)) > held - 20
}
