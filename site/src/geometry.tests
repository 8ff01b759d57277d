// A slow, plain version of the geometry that feeds the rules. It works from where the parcels are,
// with its own numbers, and calls none of the code that it's there to check. So if you retune a
// wall, a skin or a tool, change it here too.
import ./hand { Hand }
import ./parcel { Parcel }

fn length(across: F64, down: F64) -> F64 { (across * across + down * down).sqrt() }

pub fn gap(one: Parcel, other: Parcel) -> F64 {
  length(one.at.x - other.at.x, one.at.y - other.at.y) - one.radius - other.radius
}

fn luck(place: Int) -> F64 { F64(80 + place * 37 % 71) / 100.0 }

// Stretch and strength are compared in whole hundredths.
pub fn wall_fails(parcels: [Parcel], first: Int, second: Int, toughness: F64) -> Bool {
  one = parcels[first]
  other = parcels[second]
  if one.hollow == 0.0 or other.hollow == 0.0 or gap(one, other) >= 2.0 { return false }
  squeeze = min(-gap(one, other), 1.0)
  stretch = min(one.hollow, other.hollow) + squeeze + min(one.strain, other.strain)
  strength = (4.5 + 9.0 * toughness) * luck(first + second)
  (stretch * 100.0).floor() > (strength * 100.0).floor()
}

pub fn skin_fails(parcel: Parcel, pocket: Int, toughness: F64) -> Bool {
  parcel.hollow > (2.0 + 26.0 * toughness) * luck(pocket)
}

// The tool is a rod with round ends, which leans toward the middle of the jar.
pub fn gap_to_tool(hand: Hand, parcel: Parcel) -> F64 {
  lean = -hand.tip.x / 480.0
  (across, up) = (parcel.at.x - hand.tip.x, hand.tip.y - parcel.at.y)
  along = across * lean.sin() + up * lean.cos()
  aside = across * lean.cos() - up * lean.sin()
  past_end = max(0.0, max(-along, along - (if hand.tool == :spoon { 390.0 } else { 125.0 })))
  length(aside, past_end) - 19.0 - parcel.radius
}

// A hand strains only the paste that's near it and on its side of the glass, and only while it's
// in.
pub fn strain(hand: Hand, parcel: Parcel, gluten: F64) -> F64 {
  is_outside = parcel.at.x.abs() >= 155.0 and parcel.at.y > -372.0
  if hand.entry is none or is_outside { return 0.0 }
  speed = length(hand.velocity.x, hand.velocity.y)
  churning = if hand.tool == :spoon { 7.0 * min(1.0, speed / 200.0) } else { 0.0 }
  nearness = (1.0 - gap_to_tool(hand, parcel) / 150.0).clamp(0.0, 1.0)
  (30.0 * (1.0 - gluten).powi(3) + churning) * nearness
}

// The kitchen is looked at every 5 units, from (-425, -700) at the top left.
const width = 171
const height = 145

fn x_of(column: Int) -> F64 { F64(column * 5 - 425) }
fn y_of(row: Int) -> F64 { F64(row * 5 - 700) }
fn column_of(x: F64) -> Int { ((x + 425.0) / 5.0).round().to_int_clamped(1, width - 2) }
fn row_of(y: F64) -> Int { ((y + 700.0) / 5.0).round().to_int_clamped(1, height - 2) }

// The counter, or the jar's lip, side, floor or rounded corner.
fn is_hard(x: F64, y: F64) -> Bool {
  if y >= 0.0 { return true }
  if y <= -372.0 { return length(x.abs() - 155.0, y + 372.0) <= 5.0 }
  is_corner = x.abs() > 116.0 and y > -48.0 and length(x.abs() - 116.0, y + 48.0) >= 34.0
  x.abs() <= 160.0 and (x.abs() >= 150.0 or y >= -14.0 or is_corner)
}

// Whether there's air at each place, by row and column, that has a way out to the room.
fn open_air(parcels: [Parcel]) -> List<List<Bool>> {
  var paste = List.filled(height, List.filled(width, 0.0))
  for parcel in parcels {
    reach = parcel.radius + 8.0
    for row in row_of(parcel.at.y - reach)..=row_of(parcel.at.y + reach) {
      for column in column_of(parcel.at.x - reach)..=column_of(parcel.at.x + reach) {
        depth = max(0.0, reach - length(x_of(column) - parcel.at.x, y_of(row) - parcel.at.y)) / 8.0
        paste[row][column] += depth * depth
      }
    }
  }

  var is_air = List.filled(height, List.filled(width, false))
  var waiting: List<(Int, Int)> = [(0, 0)]
  while waiting.pop() is some((row, column)) {
    if not (0 <= row < height and 0 <= column < width) or is_air[row][column] { continue }
    if paste[row][column] >= 0.8 or is_hard(x_of(column), y_of(row)) { continue }
    is_air[row][column] = true
    waiting.extend([(row - 1, column), (row + 1, column), (row, column - 1), (row, column + 1)])
  }

  is_air
}

const directions: List<(Int, Int)> = [
  (1, 0), (1, 1), (0, 1), (-1, 1), (-1, 0), (-1, -1), (0, -1), (1, -1),
]

// Whether each parcel has open air 10 units past its edge, in any of eight directions.
pub fn exposed(parcels: [Parcel]) -> List<Bool> {
  is_air = open_air(parcels)
  parcels.map(parcel => {
    directions.any(((across, down)) => {
      scale = (parcel.radius + 10.0) / length(F64(across), F64(down))
      is_air[row_of(parcel.at.y + F64(down) * scale)][column_of(parcel.at.x + F64(across) * scale)]
    })
  })
}
