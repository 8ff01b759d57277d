// What the rules say should happen to the pockets. These are only for claims, and are kept apart
// from the code that they judge.
import ./gas { Wall }
import ./parcel { Parcel }

// There's a wall between two pockets if a strand ties their parcels, and this is true of them.
pub spec fn are_touching(parcels: [Parcel], first: Int, second: Int) -> Bool {
  one = parcels.get(first) else return false
  other = parcels.get(second) else return false
  first != second and one.hollow > 0.0 and other.hollow > 0.0 and one.gap_to(other) < 2.0
}

// What a pocket holds once each of the walls has had its turn. If a wall is stretched past its
// strength and still has gas on both sides, the larger pocket takes all of the smaller one's.
pub spec fn after_joins(pockets: [Int], walls: [Wall], pocket: Int) -> Int {
  wall = walls.last() else return pockets.get(pocket) else 0
  earlier = walls[..walls.size - 1]
  first = after_joins(pockets, earlier, wall.first)
  second = after_joins(pockets, earlier, wall.second)
  gives_way = wall.stretch > wall.strength and first > 0 and second > 0
  if gives_way and pocket == wall.first {
    return if first >= second { first + second } else { 0 }
  }

  if gives_way and pocket == wall.second {
    return if first < second { first + second } else { 0 }
  }

  after_joins(pockets, earlier, pocket)
}
