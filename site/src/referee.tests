// Works out from geometry.tests what a tick should do to every pocket, and expects just that.
import math { pi }
import ./batches { aged, circling, fed, leave_until }
import ./culture { Flour }
import ./geometry
import ./point { Point }
import ./starter { Event, Starter, fermented }

// It counts what it has seen, so that a test can show that it had something to judge.
// `spared` counts the times that a pocket would have been opened, had the hand been pushed.
pub data Referee { joined: Int = 0, burst: Int = 0, opened: Int = 0, spared: Int = 0 }

pub fn Referee.step(edit self, edit starter: Starter, hours: F64) {
  after_yeast = fermented(starter, hours)
  expect_fair_yeast(starter, after_yeast, hours)
  starter.step(hours)

  var pockets = copy after_yeast.gas.pockets, events = List<Event>()
  toughness = after_yeast.culture.gluten() * (1.0 - 0.55 * after_yeast.jolt)
  @join(after_yeast, toughness, edit pockets, edit events)
  @vent(after_yeast, starter, toughness, edit pockets, edit events)

  // This names the first pocket that's wrong, and not all 850.
  for pocket, units in pockets {
    expect (pocket, starter.gas.pockets[pocket]) == (pocket, units)
  }

  expect starter.events.filter(event => event is :joined(_) | :vented(_, _)) == events
  seen = events.sum(event => if event is :vented(_, units) { units } else { 0 })
  expect starter.gas.escaped == after_yeast.gas.escaped + seen
  expect starter.gas.made == after_yeast.gas.made
    and starter.gas.dissolved == after_yeast.gas.dissolved
  expect_ready_for_the_next(after_yeast, starter)
}

// The yeast rounds by chance, so this allows a unit each way for swelling and for leaking, and a
// few for starting a pocket. While no hours pass, it allows nothing.
fn expect_fair_yeast(before: Starter, after_yeast: Starter, hours: F64) {
  if hours == 0.0 { expect after_yeast.gas == before.gas }
  made = after_yeast.gas.made - before.gas.made
  expect F64(made).is_near((before.culture.food - after_yeast.culture.food) * 40_000.0, 1.0)

  porosity = (1.0 - after_yeast.culture.gluten()).powi(3)
  seeped = F64(after_yeast.gas.escaped - before.gas.escaped)
  expect seeped.is_near(
    (F64(after_yeast.gas.dissolved) + seeped) * (0.12 + 5.0 * porosity) * hours,
    1.0,
  )

  surplus =
    F64(max(0, before.gas.dissolved + made - before.warmth.solubility)) * min(1.0, 4.0 * hours)
  all_walls = before.paste.parcels.sum(parcel => parcel.hollow) + 60.0
  leak = (0.01 + 0.25 * porosity) * hours
  for pocket, parcel in before.paste.parcels {
    (held, now) = (F64(before.gas.pockets[pocket]), F64(after_yeast.gas.pockets[pocket]))
    if held == 0.0 and now == 0.0 { continue }
    if held == 0.0 { expect not parcel.is_exposed }
    swollen = held + surplus * parcel.hollow / all_walls
    due = swollen - swollen * leak * (1.0 + swollen / 1200.0)
    expect due - 2.0 < now < due + 5.0
  }
}

fn Referee.join(
  edit self,
  after_yeast: Starter,
  toughness: F64,
  edit pockets: List<Int>,
  edit events: List<Event>,
) {
  for strand in after_yeast.paste.strands {
    (first, second) = (strand.first, strand.second)
    if pockets[first] == 0 or pockets[second] == 0 { continue }
    if not geometry.wall_fails(after_yeast.paste.parcels, first, second, toughness) { continue }
    both = pockets[first] + pockets[second]
    pockets[first] = if pockets[first] >= pockets[second] { both } else { 0 }
    pockets[second] = both - pockets[first]
    events.push(:joined(both))
    @joined += 1
  }
}

fn Referee.vent(
  edit self,
  after_yeast: Starter,
  after: Starter,
  toughness: F64,
  edit pockets: List<Int>,
  edit events: List<Event>,
) {
  is_exposed = geometry.exposed(after_yeast.paste.parcels)
  gluten = after_yeast.culture.gluten()
  is_pushed = after_yeast.hand.is_down or after_yeast.hand.push_left > 0.0
  var poked = List<Event>()
  for pocket, parcel in after_yeast.paste.parcels {
    if pockets[pocket] == 0 { continue }
    expect parcel.is_exposed == is_exposed[pocket]
    if not is_exposed[pocket] { continue }
    is_near = geometry.gap_to_tool(after.hand, parcel) < 10.0
    if geometry.skin_fails(parcel, pocket, toughness) {
      events.push(:vented(parcel.at, replace(edit pockets[pocket], 0)))
      @burst += 1
    } else if is_near and (after.hand.tool == :spoon or parcel.hollow > 20.0 * gluten * gluten) {
      if is_pushed {
        poked.push(:vented(parcel.at, replace(edit pockets[pocket], 0)))
        @opened += 1
      } else {
        @spared += 1
      }
    }
  }

  events.append(poked)
}

// The next tick's walls come from each pocket's size, strain and strands, so those are checked too.
fn expect_ready_for_the_next(before: Starter, after: Starter) {
  tied = Set.of(after.paste.strands.map(strand => (strand.first, strand.second)))
  var earlier = List<Int>()

  // Empty pockets shrink steadily over the first second and a half of a pour, which takes 3.4.
  ticks_to_shrink = ((before.pour.seconds_left - 1.9) * 60.0).round()
  for pocket, parcel in after.paste.parcels {
    was = before.paste.parcels[pocket]
    full_size = (F64(after.gas.pockets[pocket]) * 3.3 / pi).sqrt()
    due = if full_size == 0.0 and ticks_to_shrink > 0.0 {
      was.hollow - was.hollow / ticks_to_shrink
    } else {
      full_size.clamp(was.hollow - 0.75, was.hollow + 0.5)
    }

    expect parcel.hollow.is_near(due, 1e-9)
    expect parcel.radius.is_near((parcel.hollow * parcel.hollow + 16.0).sqrt(), 1e-9)
    if parcel.hollow == 0.0 { continue }
    expect parcel.strain.is_near(geometry.strain(after.hand, was, after.culture.gluten()), 1e-9)

    // Pockets that have met get a strand, and so a wall, by the next tick. They can shrink apart
    // by 1.5 before it's tied.
    for other in earlier {
      if geometry.gap(was, before.paste.parcels[other]) < 1.4 { expect tied.has((other, pocket)) }
    }

    earlier.push(pocket)
  }
}

test "left alone, pockets join and burst just when their walls and skins fail" {
  set_time_limit(5m)
  var starter = fed(each(Flour.all)), referee = Referee {}
  leave_until(edit starter, 0.9)
  while starter.culture.freshness > 0.25 { referee.step(edit starter, 1.0 / 60.0) }
  expect referee.joined > 30 and referee.burst > 0 and referee.opened == 0
}

test "a finger in an old batch vents just the pockets that it opens" {
  set_time_limit(5m)
  var starter = aged(13), referee = Referee {}
  hours = each(0.0, 0.0025)
  starter.hand.aim_at(Point(60.0, -150.0))
  starter.hand.press()
  for _ in 0..200 { referee.step(edit starter, hours) }
  expect referee.joined > 0 and referee.opened > 0
}

test "a spoon vents just the pockets that it opens, and a thump breaks just the weak walls" {
  set_time_limit(5m)
  var starter = aged(6), referee = Referee {}
  hours = each(0.0, 0.0025)
  starter.hand.tool = :spoon
  starter.hand.press()
  for moment in 0..200 {
    starter.hand.aim_at(circling(moment))
    if moment == 100 { starter.thump() }
    referee.step(edit starter, hours)
  }

  expect referee.joined > 30 and referee.opened > 10
}
