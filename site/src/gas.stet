// The count of all the gas that the yeast has made, in whole units. Other files can only read it,
// so the methods here are the only ways in which gas ever moves.

// The film of paste between two pockets. Its stretch and its strength are on the same scale.
pub data Wall { first: Int, second: Int, stretch: Int, strength: Int } where first != second

pub fn Wall.has_failed(self) -> Bool { @stretch > @strength }
pub fn Wall.borders(self, pocket: Int) -> Bool { pocket == @first or pocket == @second }

// `pockets` has an entry for each parcel of paste, which is 0 while that parcel holds no gas.
pub type Gas {
  pub readonly made: Int = 0,
  pub readonly dissolved: Int = 0,
  pub readonly pockets: List<Int>,
  pub readonly escaped: Int = 0,
}
  // Every unit that was made is dissolved, trapped or escaped, and no count is ever overdrawn.
  claim @made == @dissolved + @pockets.sum() + @escaped
  claim @dissolved >= 0 and @escaped >= 0
  claim every units in @pockets { units >= 0 }

  // Gas is never unmade, and what has escaped never comes back.
  claim every method { @made >= old @made and @escaped >= old @escaped }

  // These are the only ways into or out of a pocket, and app.stet says who may use each.
  claim every method except [trap, dissolve, join, vent] { @pockets == old @pockets }

pub fn Gas.new(parcel_count: Size) -> Gas {
  claim result.made == 0 and result.pockets.size == parcel_count

  Gas { pockets: List.filled(parcel_count, 0) }
}

pub fn Gas.trapped(self) -> Int {
  claim @dissolved + result + @escaped == @made

  @pockets.sum()
}

pub fn Gas.pocket_count(self) -> Int { @pockets.count(units => units > 0) }

// New gas always starts out dissolved in the paste.
pub fn Gas.make(edit self, units: Size) {
  claim @made == old @made + units
  claim @pockets == old @pockets and @escaped == old @escaped

  @made += units
  @dissolved += units
}

// Moves dissolved gas into a pocket, or as much of it as there is.
pub fn Gas.trap(edit self, pocket: Int, units: Size) {
  claim @pockets[pocket] == old @pockets[pocket] + min(units, old @dissolved)
  claim every other, held in old @pockets { other == pocket or @pockets[other] == held }
  claim @made == old @made and @escaped == old @escaped

  moved = min(units, @dissolved)
  @dissolved -= moved
  @pockets[pocket] += moved
}

// Moves a pocket's gas back into the paste, or as much of it as there is.
pub fn Gas.dissolve(edit self, pocket: Int, units: Size) {
  claim @pockets[pocket] == max(0, old @pockets[pocket] - units)
  claim every other, held in old @pockets { other == pocket or @pockets[other] == held }
  claim @made == old @made and @escaped == old @escaped

  moved = min(units, @pockets[pocket])
  @pockets[pocket] -= moved
  @dissolved += moved
}

// Lets dissolved gas out to the air, or as much of it as there is.
pub fn Gas.fizz(edit self, units: Size) {
  claim @escaped == old @escaped + min(units, old @dissolved)
  claim @made == old @made and @pockets == old @pockets

  moved = min(units, @dissolved)
  @dissolved -= moved
  @escaped += moved
}

// Joins the pockets on either side of a wall, if it has failed. The larger takes in the smaller.
pub fn Gas.join(edit self, wall: Wall) -> Bool {
  spec first = old @pockets[wall.first]
  spec second = old @pockets[wall.second]
  claim result == (wall.stretch > wall.strength and first > 0 and second > 0)
  claim if not result { identical(self, old self) }
  claim if result {
    max(@pockets[wall.first], @pockets[wall.second]) == first + second
  }

  claim if result { min(@pockets[wall.first], @pockets[wall.second]) == 0 }
  claim every other, held in old @pockets { wall.borders(other) or @pockets[other] == held }
  claim @made == old @made and @dissolved == old @dissolved and @escaped == old @escaped

  if not wall.has_failed() { return false }
  (larger, smaller) = if @pockets[wall.first] >= @pockets[wall.second] {
    (wall.first, wall.second)
  } else {
    (wall.second, wall.first)
  }

  if @pockets[smaller] == 0 { return false }
  @pockets[larger] += @pockets[smaller]
  @pockets[smaller] = 0
  true
}

// Empties the pockets that are open to the air. `is_open` has an entry for each pocket.
pub fn Gas.vent(edit self, is_open: [Bool]) {
  require is_open.size == @pockets.size
  claim @pockets.size == old @pockets.size
  claim every pocket, held in old @pockets {
    @pockets[pocket] == if is_open[pocket] { 0 } else { held }
  }

  claim @made == old @made and @dissolved == old @dissolved and @escaped >= old @escaped

  for pocket in 0..is_open.size {
    if is_open[pocket] {
      @escaped += @pockets[pocket]
      @pockets[pocket] = 0
    }
  }
}
