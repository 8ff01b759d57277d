// The kitchen behind the jar. Its window and its clock show the hours going by.
import browser
import math { pi, tau }
import ../point { Point }
import ./brush { Pen, box, disc, fade, line, oval }

const paintwork = "#e4dcc6"
const ink = "#33291f"

// `corner` is the top left of what shows, and `hour` is the time of day.
pub fn draw(pen: Pen, corner: Point, hour: F64) {
  daylight = (0.6 - 1.8 * ((hour - 1.0) * tau / 24.0).cos()).clamp(0.0, 1.0)
  draw_tiles(pen, corner)
  draw_clock(pen, Point(335.0, -455.0), hour)
  draw_flour_bag(pen)
  box(pen, paintwork, -492.0, -532.0, 244.0, 304.0, round: 5.0)
  box(pen, "#0003", -500.0, -226.0, 260.0, 16.0, round: 5.0)
  box(pen, "#f1ead8", -504.0, -234.0, 268.0, 15.0, round: 4.0)
  draw_counter(pen, corner.x)
  dusk = "rgb(8 14 38 / {0.5 - daylight / 2.0})"
  box(pen, dusk, corner.x, corner.y, -2.0 * corner.x, 100.0 - corner.y)
  draw_sky(pen, hour, daylight)
}

fn draw_tiles(pen: Pen, corner: Point) {
  box(pen, "#2a4a49", corner.x, corner.y, -2.0 * corner.x, -corner.y)
  reach = (-corner.x / 104.0).to_int_clamped(0, 60) + 2
  for row in 0..=(-corner.y / 52.0).to_int_clamped(0, 60) {
    for column in -reach..reach {
      pen.fill_style = ["#355a58", "#385e5b", "#335755"][(row * row + column * 5).floor_mod(7) % 3]
      pen.fill_rect(column * 104 + row % 2 * 52, -86 - row * 52, 101, 49)
    }
  }
}

fn draw_counter(pen: Pen, left: F64) {
  pen.fill_style = fade(pen, Point(0.0, -36.0), Point(0.0, 40.0), ["#8d5d35", "#c08c55"])
  pen.fill_rect(left, -36, -2.0 * left, 76)
  for y in [-24.0, -7.0, 15.0] { box(pen, "#5d371a30", left, y, -2.0 * left, 1.2) }
  box(pen, "#5b3920", left, 40.0, -2.0 * left, 61.0)
  box(pen, "#dcab74", left, 38.0, -2.0 * left, 3.0)
  oval(pen, "#2a160830", Point(16.0, 0.0), 205.0, 15.0)
  oval(pen, "#2a160850", Point(4.0, 0.0), 160.0, 7.0)
}

fn draw_sky(pen: Pen, hour: F64, daylight: F64) {
  pen.save()
  box(pen, "#121a3c", -480.0, -520.0, 220.0, 280.0)
  pen.clip()
  for i in 1..24 {
    disc(pen, "#fffc", Point(-480.0 + F64(i * i * 37 % 220), -520.0 + F64(i * 53 % 210)), 1.1)
  }

  box(pen, "rgb(160 208 230 / {daylight})", -480.0, -520.0, 220.0, 280.0)
  glow = "rgb(255 160 100 / {(daylight * pi).sin()})"
  pen.fill_style = fade(pen, Point(0.0, -520.0), Point(0.0, -280.0), ["#ffa06400", glow])
  pen.fill()

  // The sun and the moon ride on opposite sides of one wheel.
  wheel = Point.toward((hour + 5.0) * tau / 24.0)
  (hub, spoke) = (Point(-370.0, -300.0), Point(wheel.x * 80.0, wheel.y * 180.0))
  disc(pen, "#fff4c450", hub + spoke, 32.0)
  disc(pen, "#fff2bc", hub + spoke, 21.0)
  disc(pen, "rgb(236 238 246 / {1.0 - daylight})", hub - spoke, 14.0)
  oval(pen, "hsl(140 22% {14.0 + daylight * 44.0}%)", Point(-300.0, -240.0), 150.0, 66.0)
  oval(pen, "hsl(115 24% {10.0 + daylight * 36.0}%)", Point(-450.0, -232.0), 160.0, 58.0)
  bars = "hsl(44 {daylight * 36.0}% {47.0 + daylight * 37.0}%)"
  box(pen, bars, -373.0, -520.0, 6.0, 280.0)
  box(pen, bars, -480.0, -392.0, 220.0, 6.0)
  pen.restore()
}

fn draw_clock(pen: Pen, center: Point, hour: F64) {
  disc(pen, "#0003", center + Point(5.0, 6.0), 58.0)
  disc(pen, "#b9593a", center, 58.0)
  disc(pen, "#f6efdd", center, 50.0)
  for mark in 0..12 {
    direction = Point.toward(F64(mark) * tau / 12.0)
    line(pen, ink, 2.0, center + direction * 40.0, center + direction * 45.0)
  }

  line(pen, ink, 5.0, center, center + Point.toward((hour / 12.0 - 0.25) * tau) * 25.0)
  line(pen, ink, 2.5, center, center + Point.toward((hour - 0.25) * tau) * 37.0)
  disc(pen, "#b9593a", center, 4.0)
}

fn draw_flour_bag(pen: Pen) {
  brush.fill(pen, "#0003", Path2D("M300 -30 V-196 H428 Q446 -120 440 -30Z"))
  brush.fill(pen, "#c9ab7c", Path2D("M288 -30 Q280 -120 300 -190 H412 Q432 -120 426 -30Z"))
  brush.fill(pen, "#b39364", Path2D("M404 -30 Q414 -120 412 -190 Q432 -120 426 -30Z"))
  brush.fill(pen, "#dcc194", Path2D("M296 -184 l-3 -26 l122 -7 l2 28Z"))
  oval(pen, "#efe5cd", Point(348.0, -110.0), 46.0, 36.0)
  brush.write(pen, "#9a452b", 28, "Flour", Point(347.0, -109.0))
}
