// The jar, in two layers that go behind the paste and in front of it.
import browser
import ../jar { corner, floor, glass, half_width, rim }
import ../lid { Lid, hinge, length }
import ../point { Point }
import ../starter { flat_depth }
import ./brush { Pen, box, fade, line }

const wire = "#b7bfbd"
const outside: F64 = half_width + glass

// The space inside the jar.
pub fn hollow() -> Path2D {
  path = Path2D()
  path.round_rect(-half_width, rim, 2.0 * half_width, floor - rim, [0.0, 0.0, corner, corner])
  path
}

// The walls and the base. This has to be filled by the even-odd rule.
pub fn walls() -> Path2D {
  path = hollow()
  path.round_rect(-outside, rim, 2.0 * outside, -rim, [0.0, 0.0, 20.0, 20.0])
  path
}

pub fn draw_back(pen: Pen) { brush.fill(pen, "#cfeee81f", hollow()) }

pub fn draw_front(pen: Pen) {
  sheen = ["#ffffff30", "#ffffff0a", "#fff0", "#fff0", "#3a280c00", "#3a280c08", "#3a280c30"]
  pen.fill_style = fade(pen, Point(-half_width, 0.0), Point(half_width, 0.0), sheen)
  pen.fill(hollow())
  pen.fill_style = "#8fb8b2"
  pen.fill(walls(), :evenodd)
  box(pen, "#e6faf640", -outside - 2.0, rim - 5.0, 2.0 * outside + 4.0, 15.0, round: 7.0)
  line(pen, "#f2fffca0", 1.5, Point(4.0 - outside, rim - 4.0), Point(outside - 4.0, rim - 4.0))
  for x in [3.0 - outside, outside - 6.0] {
    line(pen, "#f2fffcb0", 2.0, Point(x, rim + 4.0), Point(x, -26.0))
  }

  line(pen, "#f2fffc90", 2.0, Point(-120.0, -5.0), Point(90.0, -5.0))
  box(pen, "#ffffff38", -132.0, rim + 34.0, 15.0, 270.0, round: 8.0)
  box(pen, "#ffffff28", -110.0, rim + 34.0, 5.0, 190.0, round: 3.0)
  draw_marks(pen)
}

// A rubber band marks where the paste started, as it would on a baker's own jar.
fn draw_marks(pen: Pen) {
  band = floor - flat_depth
  box(pen, "#c8482fd8", -outside - 2.0, band - 3.0, 2.0 * outside + 4.0, 6.0, round: 3.0)
  box(pen, "#ffffff40", -outside, band - 2.0, 2.0 * outside, 1.2)
  for (rise, label) in [(1.5, "1½×"), (2.0, "2×")] {
    y = floor - flat_depth * rise
    line(pen, "#fffdf5", 2.5, Point(126.0, y), Point(148.0, y))
    box(pen, "#fffdf5e8", 90.0, y - 10.0, 40.0, 20.0, round: 3.0)
    brush.write(pen, "#4a3822", 15, label, Point(110.0, y + 1.0))
  }
}

pub fn draw_lid(pen: Pen, lid: Lid) {
  pen.save()
  pen.translate(hinge.x, hinge.y)
  pen.rotate(-lid.angle)
  box(pen, "#a9d0c9b0", 26.0, -29.0, length - 52.0, 18.0, round: 9.0)
  box(pen, "#8fb8b2", 0.0, -19.0, length, 14.0, round: 6.0)
  box(pen, "#e0703c", 3.0, -6.0, length - 6.0, 6.0, round: 2.0)
  line(pen, "#f2fffcc0", 2.0, Point(14.0, -15.0), Point(210.0, -15.0))
  line(pen, "#f2fffca0", 2.0, Point(40.0, -25.0), Point(120.0, -25.0))
  brush.stroke(pen, wire, 3.0, Path2D("M0 0 L6 -11 H{length} l7 5"))
  pen.restore()

  brush.stroke(pen, wire, 3.0, Path2D("M{hinge.x} {hinge.y} l2 22 H{outside + 2.0}"))
  brush.disc(pen, wire, hinge, 6.0)
  brush.disc(pen, "#4d5756", hinge, 2.5)
}
