// The loaves that are kept from one visit to the next.
import json { Json }
import ./loaf { Loaf }

const room = 5

// `recent` has the newest first.
pub type Shelf { pub readonly recent: List<Loaf> = [], pub readonly best: Loaf? = none }
  claim @recent.size <= 5

  // The best is a prize loaf, and no other on the shelf has more gas.
  claim if @best is some(best) { best.verdict() == :prize }
  claim every loaf in @recent {
    loaf.verdict() != :prize or (@best is some(best) and loaf.gas() <= best.gas())
  }

  // However long ago the best was baked, only a loaf with more gas takes its place.
  claim every method {
    if old @best is some(was) {
      @best is some(now) and (identical(now, was) or now.gas() > was.gas())
    }
  }

pub Shelf is Json

pub fn Shelf.new() -> Shelf { Shelf {} }

pub fn Shelf.add(edit self, loaf: Loaf) {
  // The others move along unchanged, and only the sixth drops off.
  claim @recent.size == min(5, old @recent.size + 1) and identical(@recent[0], loaf)
  claim every i in 1..@recent.size { identical(@recent[i], old @recent[i - 1]) }

  spec is_beaten = old @best is some(was) and was.gas() >= loaf.gas()
  claim if loaf.verdict() == :prize and not is_beaten {
    @best is some(best) and identical(best, loaf)
  } else {
    identical(@best, old @best)
  }

  @recent.insert(0, loaf)
  @recent.truncate(room)
  gas_to_beat = @best.map(best => best.gas()) else 0
  if loaf.verdict() == :prize and loaf.gas() > gas_to_beat { @best = loaf }
}
