// The paste, and the pockets in it.
import browser
import math { tau }
import ../pockets
import ../culture { Culture }
import ../jar
import ../outline
import ../point { Point }
import ../smears { Smears }
import ../starter { Starter }
import ./brush { Pen, add_blob }
import ./glass

pub fn draw(pen: Pen, starter: Starter) {
  draw_smears(pen, starter.smears)
  body = Path2D()
  for points in outline.loops(starter.air) { add_blob(body, outline.smoothed(points)) }
  colors = [shade(starter.culture, 91.0), shade(starter.culture, 80.0)]
  pen.fill_style = brush.fade(pen, Point(0.0, -420.0), Point {}, [colors[0], colors[1]])
  pen.fill(body)
  brush.stroke(pen, shade(starter.culture, 95.0), 2.5, body)
  draw_bran(pen, starter)
  draw_pockets(pen, starter)
}

// The paste's color at this lightness. Coarser flour is darker, and any flour grays as it sours.
fn shade(culture: Culture, lightness: F64) -> Text {
  bran = 1.0 - culture.flour.gluten
  hue = 29.0 + lightness * 0.14 - bran * 12.0
  saturation = (lightness - 9.0) * (0.7 + 0.3 * culture.freshness) * (1.0 - bran * 1.1)
  "hsl({hue} {saturation}% {lightness - bran * 38.0}%)"
}

fn draw_smears(pen: Pen, smears: Smears) {
  tide = Path2D()
  marks = smears.tide.map(mark => Point(mark.x * 1.15, mark.y + 3.0))
  add_blob(tide, outline.smoothed(marks + [Point(400.0, 300.0), Point(-400.0, 300.0)]))
  pen.save()
  pen.clip(glass.hollow())
  brush.fill(pen, "#f3e6c626", tide)
  brush.stroke(pen, "#f3e6c650", 3.0, tide)
  pen.restore()

  for (side, lowest) in [(-1.0, smears.left), (1.0, smears.right)] {
    x = side * (jar.half_width + jar.glass)
    if lowest > jar.rim {
      brush.line(pen, "#eee1c2", 7.0, Point(x, jar.rim), Point(x, lowest))
    }
  }
}

// Flecks ride on the parcels, which shows the paste moving even when it has no pockets.
fn draw_bran(pen: Pen, starter: Starter) {
  flecks = Path2D()
  for i in 0..starter.paste.parcels.size by 3 {
    at = starter.paste.parcels[i].at + Point(F64(i % 5 - 2), F64(i % 7 - 3) / 2.0)
    flecks.rect(at.x, at.y, 1.0 + F64(i % 4) * 0.4, 1.2)
  }

  brush.fill(pen, "#9a713a70", flecks)
}

// Each pocket is a shaded hollow, with light pooling at its bottom and a wet glint near its top.
fn draw_pockets(pen: Pen, starter: Starter) {
  (shadows, hollows, pools, glints) = (Path2D(), Path2D(), Path2D(), Path2D())
  for shape in pockets.shapes(starter) {
    add_blob(shadows, shape.corners())
    if shape.radius < 2.5 { continue }
    add_blob(hollows, shape.corners(scale: 0.84, shift: Point(0.06, 0.12)))
    if shape.radius < 6.0 { continue }
    add_blob(pools, shape.corners(scale: 0.58, shift: Point(0.14, 0.27)))
    glint = shape.center + Point(-0.38, -0.42) * shape.radius
    size = shape.radius.sqrt()
    glints.move_to(glint.x, glint.y)
    glints.ellipse(glint.x, glint.y, size * 0.62, size * 0.28, -0.75, 0, tau)
  }

  brush.fill(pen, shade(starter.culture, 52.0), shadows)
  brush.fill(pen, shade(starter.culture, 63.0), hollows)
  brush.fill(pen, shade(starter.culture, 68.0), pools)
  brush.fill(pen, "#fffcf0c0", glints)
}
