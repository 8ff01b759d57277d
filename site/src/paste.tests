fn top(paste: Paste) -> F64 { paste.parcels.map(parcel => parcel.at.y).min() else 0.0 }

test "paste comes to rest in the jar, a little under half way up" {
  var rng = random.new(1), paste = Paste(edit rng)
  freshness = each(0.0, 1.0)
  for _ in 0..480 { paste.flow(freshness, 0.0) }
  expect paste.parcels.all(parcel => jar.holds(parcel.at) and parcel.velocity.length() < 2.0)
  expect -185.0 < top(paste) < -160.0
}

test "a parcel that's thrown at the glass stays on its own side" {
  (x, speed) = each((100.0, 9000.0), (-100.0, -9000.0), (200.0, -9000.0))
  var paste = Paste { parcels: [Parcel { at: Point(x, -200.0), velocity: Point(speed, 0.0) }] }
  for _ in 0..600 { paste.flow(1.0, 0.0) }
  expect jar.holds(paste.parcels[0].at) == (x.abs() < 150.0)
  expect jar.clearance(paste.parcels[0].at).distance > 3.9
}

test "every two parcels that touch are tied, and only once" (spots: List<(u8, u8, u8)>) {
  parcels = spots.map(((x, y, size)) => Parcel { at: Point(F64(x), F64(y)), radius: F64(size) })
  var tied = List<Strand>()
  for _ in 0..2 { strands.tie(edit tied, parcels) }
  for second in 0..parcels.size {
    for first in 0..second {
      expected = if parcels[first].gap_to(parcels[second]) < 3.0 { 1 } else { 0 }
      expect tied.count(strand => strand.first == first and strand.second == second) == expected
    }
  }
}
