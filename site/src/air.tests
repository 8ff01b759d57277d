import ./outline

// A row of parcels that runs across the jar at y = -200, from its left wall to `end`.
fn shelf(end: Int) -> List<Parcel> {
  List.filled_by((end + 150) / 6, i => Parcel { at: Point(-147.0 + F64(i) * 6.0, -200.0) })
}

test "air fills an empty jar" {
  air = Air([])
  expect air.reaches(Point(0.0, -30.0)) and not air.reaches(Point(155.0, -100.0))
  expect air.surface_at(0.0) == -10.0
  expect outline.loops(air).is_empty()
}

test "air gets under paste through a gap, but not through the glass" {
  expect Air(shelf(100)).reaches(Point(0.0, -100.0))
  expect not Air(shelf(150)).reaches(Point(0.0, -100.0))
  expect Air(shelf(150)).surface_at(0.0).is_near(-206.0, 1.5)
}

test "each lump has one outline, which hugs it" {
  centers = [Point(0.0, -300.0), Point(-62.0, -101.0)]
  loops = outline.loops(Air(centers.map(at => Parcel { at, radius: 30.0 })))
  expect loops.size == 2
  for i, points in loops {
    expect points.size > 30 and points.all(point => 30.0 < point.distance(centers[i]) < 32.0)
  }
}

test "outlines close, even round paste that's off the map" (spots: List<(i8, i8, u8)>) {
  parcels = spots.map(((x, y, size)) => {
    Parcel { at: Point(F64(x) * 4.0, F64(y) * 4.0 - 350.0), radius: F64(size) / 4.0 }
  })

  for points in outline.loops(Air(parcels)) {
    for i, point in points { expect point.distance(points[(i + 1) % points.size]) < 7.1 }
  }
}

test "a pocket is buried under thick paste, even if it's against the glass" {
  pocket = Parcel { at: Point(each(0.0, 130.0, -130.0), -100.0), radius: 20.0 }
  expect Air(shelf(100) + [pocket]).touches(pocket)
  expect not Air(shelf(150) + [pocket]).touches(pocket)
}

test "a pocket is at the surface under a thin skin, and buried under a thick one" {
  // The top of the shelf is at about -206, so a skin is the depth of the pocket's top below that.
  (skin, is_exposed) = each((6.0, true), (13.0, false))
  radius = each(5.0, 20.0, 60.0)
  pocket = Parcel { at: Point(0.0, -206.0 + skin + radius), radius }
  expect Air(shelf(150) + [pocket]).touches(pocket) == is_exposed
}

test "the air outside doesn't count, even for a pocket that's driven into the glass" {
  // At its top speed, a parcel goes less than 2 units into the glass before it's pushed back.
  radius = each(4.0, 11.0, 40.0)
  pocket = Parcel { at: Point((152.0 - radius) * each(-1.0, 1.0), -100.0), radius }
  expect not Air(shelf(150) + [pocket]).touches(pocket)
}
