// The lid, which is hinged on the left and isn't fastened. Only its weight holds it down.
import ./jar
import ./parcel { Parcel }
import ./point { Point }

pub const hinge: Point = Point(-jar.half_width - jar.glass - 4.0, jar.rim - 5.0)
pub const length = 330.0
const wide_open = 1.75

// The lid's inertia is in parcels times square units, and the other two are in radians a second
// squared.
const inertia = 2_500_000.0
const weight = 3.0
const lifting_force = 150.0

// `angle` is how far open it is, in radians. While it's held, it swings wide open.
pub data Lid { angle: F64 = 0.0, spin: F64 = 0.0, is_held: Bool = false }

pub fn Lid.swing(edit self, seconds: F64) {
  // It's lowered briskly most of the way, and then let down gently.
  push = if @is_held { lifting_force } else { -weight - 20.0 * max(0.0, @angle - 0.45) }
  @spin = (@spin + push * seconds) * (1.0 - 6.0 * seconds)
  @angle += @spin * seconds
  if @angle < 0.0 or @angle > wide_open {
    @angle = @angle.clamp(0.0, wide_open)
    @spin *= -0.2
  }
}

// The lid and the parcels under it push on each other.
pub fn Lid.press_on(edit self, edit parcels: [Parcel], seconds: F64) {
  along = Point.toward(-@angle)
  down = Point(-along.y, along.x)
  for i in 0..parcels.size {
    if parcels[i].at.y - parcels[i].radius > hinge.y { continue }
    offset = parcels[i].at - hinge
    leverage = offset.dot(along)
    overlap = min(parcels[i].radius - offset.dot(down), length - leverage)
    if overlap <= 0.0 or leverage < 0.0 or offset.dot(down) < -20.0 { continue }
    kick = 8000.0 * min(overlap, 4.0) * seconds
    parcels[i].velocity += down * kick
    @spin += kick * leverage / inertia
  }
}
