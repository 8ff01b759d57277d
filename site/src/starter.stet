// A jar of starter: its culture, its paste and its gas, and how they move on together.
import random { Rng }
import ./air { Air }
import ./culture { Culture, Flour, Warmth }
import ./foam
import ./gas { Gas }
import ./hand { Hand }
import ./jar
import ./paste { Paste, parcel_count, parcels_kept, tick }
import ./point { Point }
import ./pour { Pour }
import ./probe { Probe, Tool }
import ./rules
import ./smears { Smears }
import ./walls

// How deep the paste is when it has no gas in it. The rubber band round the jar marks this.
pub const flat_depth = 163.0

// Gluten that's weaker than this can't hold up a finger, which sinks while things keep breaking.
const rotten = 0.42

// Something that the player should see or hear.
pub type Event = joined(units: Int) | vented(at: Point, units: Int) | touched | thumped

// `jolt` is 1 at a thump, and soon dies away. `events` has what happened in the latest tick. Of all
// that decides where gas goes, other files can write only the hand and the warmth.
pub type Starter {
  pub readonly culture: Culture = Culture {},
  pub warmth: Warmth = :mild,
  pub readonly gas: Gas,
  pub readonly paste: Paste,
  pub readonly air: Air,
  rng: Rng,
  pub hand: Hand = Hand {},
  pub readonly jolt: F64 = 0.0,
  pub readonly pour: Pour = Pour.over(),
  pub smears: Smears = Smears(),
  pub readonly events: List<Event> = [],
}
  claim @gas.pockets.size == @paste.parcels.size

  // The count never starts over, and gas that has escaped never comes back.
  claim every method {
    @gas.made >= old @gas.made and @gas.escaped >= old @gas.escaped
  }

  // Only a tick or a feed moves any gas.
  claim every pub method except [step, feed] { identical(@gas, old @gas) }

pub fn Starter.new(seed: Int) -> Starter {
  var rng = random.new(seed)
  paste = Paste(edit rng)
  air = Air(paste.parcels)
  Starter { gas: Gas(parcel_count), paste, air, rng }
}

// Moves on by one tick, in which `hours` pass for the yeast.
pub fn Starter.step(edit self, hours: F64) {
  spec after_yeast = fermented(old self, hours)
  spec gluten = after_yeast.culture.gluten()
  spec toughness = rules.toughness(gluten, old @jolt)
  spec found = walls.find(old @paste, toughness)

  // After the yeast's turn, each pocket has just what the failed walls leave it, unless it bursts
  // or a poke opens it. Then it's empty.
  claim every pocket, parcel in old @paste.parcels {
    is_poked = rules.is_pushed(old @hand) and rules.is_opened(parcel, @hand.probe(), gluten)
    if is_poked or rules.has_outgrown_skin(parcel, pocket, toughness) {
      @gas.pockets[pocket] == 0
    } else {
      @gas.pockets[pocket] == rules.after_joins(after_yeast.gas.pockets, found, pocket)
    }
  }

  // Whatever the player does, nothing but the yeast touches a buried pocket whose walls all hold.
  claim every pocket, parcel in old @paste.parcels {
    parcel.is_exposed
      or found.any(wall => wall.borders(pocket) and wall.stretch > wall.strength)
      or @gas.pockets[pocket] == after_yeast.gas.pockets[pocket]
  }

  // A hand that isn't being pushed opens no pocket, wherever it goes, and never starts by itself.
  claim if not rules.is_pushed(old @hand) {
    not rules.is_pushed(@hand) and every pocket, parcel in old @paste.parcels {
      rules.has_outgrown_skin(parcel, pocket, toughness)
        or @gas.pockets[pocket] == rules.after_joins(after_yeast.gas.pockets, found, pocket)
    }
  }

  // So the gas that the pockets lose has all escaped.
  claim @gas.made == after_yeast.gas.made and @gas.dissolved == after_yeast.gas.dissolved

  // The yeast's turn is just what it would be with the hand away, so it can't do a poke's work.
  claim identical(after_yeast.gas, fermented(Starter { ..old self, hand: Hand {} }, hours).gas)

  // The hand can't weaken the whole jar for the next tick, by its gluten or by a jolt.
  claim identical(@culture, after_yeast.culture)
  claim identical(@jolt, max(0.0, old @jolt - 2.5 * tick))

  // During a pour the hand is out of the paste, and saves up no poke for afterward.
  claim if old @is_being_fed() { @hand.entry is none and identical(@hand.push_left, 0.0) }

  // However the hand sinks or is carried along, that never counts as the player moving it.
  claim @hand.ticks_since_moved == (old @hand.ticks_since_moved).map(ticks => ticks + 1)

  @ferment(hours)
  @events.clear()
  if @jolt == 1.0 { @events.push(:thumped) }
  @join_pockets()
  @burst_skins()

  // A tool opens pockets only while it's pushed, up to and including the tick in which that ends.
  // It shoves the paste whenever it's in the way, even if it only hovers.
  is_poking = @hand.is_pushing()
  is_in_the_way = @move_hand()
  probe = @hand.probe()
  @strain_walls(probe)
  if is_poking { @poke(probe) }
  if @culture.gluten() < rotten and not @events.is_empty() { @hand.stumble() }
  @move_paste(hours, if is_in_the_way { probe } else { none })
}

fn Starter.move_paste(edit self, hours: F64, probe: Probe?) {
  // Nothing gets in the way of a pour.
  proved require probe is none or not @is_being_fed()
  claim identical(@gas, old @gas) and identical(@hand, old @hand)
  claim identical(@culture, old @culture) and identical(@jolt, max(0.0, old @jolt - 2.5 * tick))

  deflating_left = @pour.deflating_left()
  for pocket, edit parcel in @paste.parcels {
    units = @gas.pockets[pocket]
    if units == 0 and deflating_left is some(seconds_left) {
      parcel.deflate(seconds_left, tick)
    } else {
      parcel.fit(units, tick)
    }
  }

  if @pour.is_leveling() { @paste.level_off(@level()) }
  @paste.flow(@culture.freshness, hours, probe: probe)
  @survey()
  @jolt = max(0.0, @jolt - 2.5 * tick)
  if @pour.is_in_last_tick() { @paste.knit() }
  @pour.pass_a_tick()
}

// The jar as it is once the yeast has had its turn in a tick. This is for claims and tests.
pub fn fermented(starter: Starter, hours: F64) -> Starter {
  var after = copy starter
  after.ferment(hours)
  after
}

// The gas that went straight from pockets to the air in the latest tick.
pub fn Starter.vented(self) -> Int {
  @events.sum(event => if event is :vented(_, units) { units } else { 0 })
}

pub fn Starter.is_being_fed(self) -> Bool { @pour.is_under_way() }

// Whether the hand has this tool, in a push that's neither in a pour nor held over from one.
pub fn Starter.can_score_with(self, tool: Tool) -> Bool {
  @hand.tool == tool and not @is_being_fed() and not @hand.has_stood_aside
}

// Swaps most of the paste for fresh, and knocks back the rest.
pub fn Starter.feed(edit self, flour: Flour) {
  claim @gas.made == old @gas.made
  claim if old @is_being_fed() { identical(self, old self) } else { @culture.flour == flour }

  // No pocket outlasts a feed.
  claim old @is_being_fed() or every units in @gas.pockets { units == 0 }

  // All that was trapped has escaped, unit for unit, and so has the discard's dissolved gas.
  claim if not old @is_being_fed() {
    poured_off = old @gas.dissolved * 600 / 850
    @gas.dissolved == old @gas.dissolved - poured_off
      and @gas.escaped == old @gas.escaped + old @gas.pockets.sum() + poured_off
  }

  // Only the discard is replaced. The rest stays where it was, with its hollows still to shrink.
  claim old @is_being_fed() or every pocket, parcel in @paste.parcels {
    was = old @paste.parcels[pocket]
    if (old @paste).discard().has(pocket) {
      parcel.hollow == 0.0
    } else {
      identical(parcel.at, was.at) and identical(parcel.hollow, was.hollow)
    }
  }

  if @is_being_fed() { return }
  @paste.refresh(edit @rng)
  @gas.vent(List.filled(@paste.parcels.size, true))
  @gas.fizz(@gas.dissolved * (parcel_count - parcels_kept) / parcel_count)
  @culture.feed(flour)
  @smears = Smears()
  @pour = Pour.begun()
  @survey()
}

// A thump moves no gas by itself. It shakes the walls and skins, and the weakest of them then fail.
pub fn Starter.thump(edit self) {
  if @jolt > 0.5 { return }

  // A thump only tops up what's left of the last, so that no rhythm can outpull gravity.
  force = 1.0 - @jolt
  @jolt = 1.0
  @paste.lid.spin += 0.9 * force
  for edit parcel in @paste.parcels {
    parcel.velocity += Point(@rng.float() - 0.5, -0.6) * (220.0 * force)
  }
}

// The strength that walls and skins have just now.
pub fn Starter.toughness(self) -> F64 { @culture.gluten() * (1.0 - 0.55 * @jolt) }

// Moves the hand, and holds the lid open for it or for a pour. Returns whether the hand is in the
// paste's way, which it isn't if it's out of sight or standing aside.
fn Starter.move_hand(edit self) -> Bool {
  claim if not rules.is_pushed(old @hand) { not rules.is_pushed(@hand) and @hand.entry is none }
  claim identical(@paste.parcels, old @paste.parcels)

  if @is_being_fed() {
    @hand.stand_aside(tick)
    @paste.lid.is_held = true
    return false
  }

  was_clear = @hand.entry is none
  @hand.move(@air, @paste.lid.angle, tick)
  if was_clear and @hand.entry is not none { @events.push(:touched) }
  @paste.lid.is_held = @hand.needs_the_lid_open()
  @paste.lid.is_held
}

// A tool that's pushed into the paste strains the walls near it, which the next tick will judge.
fn Starter.strain_walls(edit self, probe: Probe) {
  claim rules.have_kept_shape(old @paste.parcels, @paste.parcels)

  gluten = @culture.gluten()
  for edit parcel in @paste.parcels {
    parcel.strain = if @hand.entry is none { 0.0 } else { probe.strain_on(parcel, gluten) }
  }
}

// A poke empties the pockets that it opens, and leaves every other just as it was.
fn Starter.poke(edit self, probe: Probe) {
  claim every pocket, parcel in @paste.parcels {
    is_opened = rules.is_opened(parcel, probe, @culture.gluten())
    @gas.pockets[pocket] == if is_opened { 0 } else { old @gas.pockets[pocket] }
  }

  claim @gas.made == old @gas.made and @gas.dissolved == old @gas.dissolved

  // However it tears, it never reaches a pocket that's buried or is more than a skin away.
  claim every pocket, parcel in @paste.parcels {
    if not parcel.is_exposed or probe.gap_to(parcel) >= 10.0 {
      @gas.pockets[pocket] == old @gas.pockets[pocket]
    }
  }

  gluten = @culture.gluten()
  @vent(@paste.parcels.map(parcel => probe.opens(parcel, gluten)))
}

// Finds where the air reaches, now that the paste has moved.
fn Starter.survey(edit self) {
  @air = Air(@paste.parcels)
  for edit parcel in @paste.parcels { parcel.is_exposed = @air.touches(parcel) }
  if not @is_being_fed() { @smears.spread(@paste.parcels, @air) }
}

// Each rate is a share of the gas in an hour. This one is for gas that the paste can't keep
// dissolved, on its way into pockets.
const surplus_rate = 4.0

// Each unit of that gas tries to start this many pockets, and fewer as the jar nears its most.
const seeds_for_a_unit = 0.05
const most_pockets = 420.0

// Gas leaks from pockets into the paste, and seeps from the paste into the air. Sound paste loses
// the least, and paste with no gluten left loses the porous rate on top of that.
const least_leak_rate = 0.01
const porous_leak_rate = 0.25
const least_seep_rate = 0.12
const porous_seep_rate = 5.0

// Gas that the paste can't keep dissolved comes out in pockets. As the gluten rots, gas leaks back
// out of them and seeps away.
fn Starter.ferment(edit self, hours: F64) {
  // Pockets trade gas only with the paste. They all take theirs in before any leaks, so this can't
  // pass gas from one to another.
  claim never uses Gas.join
  claim never uses Gas.vent
  claim before Gas.trap(_, _, _) { not Gas.dissolve called }
  claim identical(self, Starter { ..old self, culture: @culture, gas: @gas, rng: @rng })

  @gas.make(@culture.ferment(hours, @warmth))

  surplus = F64(max(0, @gas.dissolved - @warmth.solubility)) * min(1.0, surplus_rate * hours)
  room = 1.0 - F64(@gas.pocket_count()) / most_pockets
  new_pockets = foam.whole(surplus * seeds_for_a_unit * room, edit @rng)
  foam.seed(edit @gas, @paste.parcels, new_pockets, edit @rng)
  foam.swell(edit @gas, @paste.parcels, surplus, edit @rng)

  porosity = (1.0 - @culture.gluten()).powi(3)
  leak_rate = least_leak_rate + porous_leak_rate * porosity
  seep_rate = least_seep_rate + porous_seep_rate * porosity
  foam.leak(edit @gas, leak_rate * hours, edit @rng)
  @gas.fizz(foam.whole(F64(@gas.dissolved) * seep_rate * hours, edit @rng))
}

fn Starter.join_pockets(edit self) {
  spec found = walls.find(old @paste, rules.toughness(old @culture.gluten(), old @jolt))
  claim @gas.pockets.size == old @gas.pockets.size
  claim every pocket, units in @gas.pockets {
    units == rules.after_joins(old @gas.pockets, found, pocket)
  }

  claim every pocket, held in old @gas.pockets {
    @gas.pockets[pocket] == held
      or found.any(wall => wall.borders(pocket) and wall.stretch > wall.strength)
  }

  claim rules.have_kept_shape(old @paste.parcels, @paste.parcels)

  for join in walls.give_way(edit @gas, walls.find(@paste, @toughness())) {
    @paste.parcels[join.emptied].drains_into = join.filled
    @events.push(:joined(join.units))
  }
}

fn Starter.burst_skins(edit self) {
  claim every pocket, parcel in @paste.parcels {
    bursts = rules.has_outgrown_skin(parcel, pocket, rules.toughness(@culture.gluten(), @jolt))
    @gas.pockets[pocket] == if bursts { 0 } else { old @gas.pockets[pocket] }
  }

  toughness = @toughness()
  @vent(List.filled_by(@paste.parcels.size, i => walls.bursts(@paste.parcels[i], i, toughness)))
}

fn Starter.vent(edit self, is_open: [Bool]) {
  proved require is_open.size == @paste.parcels.size
  proved require every pocket, parcel in @paste.parcels { parcel.is_exposed or not is_open[pocket] }
  claim every pocket, held in old @gas.pockets {
    @gas.pockets[pocket] == if is_open[pocket] { 0 } else { held }
  }

  for pocket, units in @gas.pockets {
    if is_open[pocket] and units > 0 { @events.push(:vented(@paste.parcels[pocket].at, units)) }
  }

  @gas.vent(is_open)
}

// The y of the top of the paste, at 15 places across the jar.
pub fn Starter.surface(self) -> List<F64> {
  List.filled_by(15, i => @air.surface_at(F64(i - 7) * 20.0))
}

pub fn Starter.level(self) -> F64 { @surface().sum() / 15.0 }

// The depth of the paste, where 1 is flat and 2 has doubled.
pub fn Starter.rise(self) -> F64 { (jar.floor - @level()) / flat_depth }

pub fn Starter.is_lifting_lid(self) -> Bool {
  not @paste.lid.is_held and 0.05 < @paste.lid.angle < 0.6 and @level() < jar.rim
}
