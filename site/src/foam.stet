// How dissolved gas finds its way into pockets, and out again.
import random { Rng }
import ./gas { Gas }
import ./jar
import ./parcel { Parcel }

// Rounds up or down by chance, so that amounts of less than one still add up over time.
pub fn whole(amount: F64, edit rng: Rng) -> Size {
  (amount + rng.float()).floor().to_int_clamped(0, 1_000_000)
}

// Tries `count` parcels at random, and starts a pocket in each that's buried in the jar.
pub fn seed(edit gas: Gas, parcels: [Parcel], count: Size, edit rng: Rng) {
  for _ in 0..count {
    chosen = rng.below(parcels.size)
    if jar.holds(parcels[chosen].at) and not parcels[chosen].is_exposed { gas.trap(chosen, 1) }
  }
}

// Shares dissolved gas among the pockets. A larger one has more wall, so it takes in more.
pub fn swell(edit gas: Gas, parcels: [Parcel], units: F64, edit rng: Rng) {
  // The constant keeps the first few pockets from taking everything.
  all_walls = parcels.sum(parcel => parcel.hollow) + 60.0
  var due = rng.float()
  for pocket, parcel in parcels {
    if gas.pockets[pocket] == 0 { continue }
    due += units * parcel.hollow / all_walls
    gas.trap(pocket, take_whole(edit due))
  }
}

// Every pocket loses this share of its gas back to the paste, and a very large one loses more.
pub fn leak(edit gas: Gas, share: F64, edit rng: Rng) {
  var due = rng.float()
  for pocket in 0..gas.pockets.size {
    held = F64(gas.pockets[pocket])
    if held == 0.0 { continue }
    due += held * share * (1.0 + held / 1200.0)
    gas.dissolve(pocket, take_whole(edit due))
  }
}

// Takes the whole units out of what's due, and leaves the fraction for the next pocket.
fn take_whole(edit due: F64) -> Size {
  units = due.floor()
  due -= units
  units.to_int_clamped(0, 1_000_000)
}
