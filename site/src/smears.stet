// The film that paste leaves behind on the glass. It's only a stain, and holds no gas.
import ./air { Air }
import ./jar
import ./parcel { Parcel }
import ./point { Point }

// `tide` is the highest that the paste has been inside the jar, from left to right. `left` and
// `right` are the y that it has crept down to on the outside.
pub data Smears { tide: List<Point>, left: F64 = jar.rim, right: F64 = jar.rim }

pub fn Smears.new() -> Smears {
  Smears { tide: List.filled_by(21, i => Point(F64(i - 10) * 14.0, jar.floor)) }
}

pub fn Smears.spread(edit self, parcels: [Parcel], air: Air) {
  for edit mark in @tide { mark.y = air.surface_at(mark.x).clamp(jar.rim, mark.y) }
  for parcel in parcels {
    if not jar.is_spilled(parcel.at) { continue }
    if parcel.at.x.abs() - parcel.radius > jar.half_width + jar.glass + 2.0 { continue }
    edit lowest = if parcel.at.x < 0.0 { @left } else { @right }
    lowest = max(lowest, parcel.at.y)
  }
}

test "a smear stays after the paste has gone" {
  parcels = [Parcel { at: Point(0.0, -44.0), radius: 30.0 }, Parcel { at: Point(164.0, -90.0) }]
  var smears = Smears()
  smears.spread(parcels, Air(parcels))
  smears.spread([], Air([]))
  expect smears.tide[10].y.is_near(-75.0, 1.0) and smears.tide[5].y == jar.floor
  expect (smears.left, smears.right) == (jar.rim, -90.0)
}
