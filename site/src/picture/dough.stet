// The paste, and the pockets in it.
import browser
import math { tau }
import ../crumb
import ../outline
import ../point { Point }
import ../starter { Starter }
import ./brush { Pen, add_blob }

pub fn draw(pen: Pen, starter: Starter) {
  body = Path2D()
  for points in outline.loops(starter.air) { add_blob(body, outline.smoothed(points)) }
  pen.fill_style = brush.fade(pen, Point(0.0, -420.0), Point {}, ["#faf0d7", "#ead6a9"])
  pen.fill(body)
  brush.stroke(pen, "#fff8e6", 2.5, body)
  draw_bran(pen, starter)
  draw_pockets(pen, starter)
}

// Flecks ride on the parcels, which shows the paste moving even when it has no pockets.
fn draw_bran(pen: Pen, starter: Starter) {
  flecks = Path2D()
  for i in 0..starter.paste.parcels.size by 3 {
    at = starter.paste.parcels[i].at + Point(F64(i % 5 - 2), F64(i % 7 - 3) / 2.0)
    flecks.rect(at.x, at.y, 1.0 + F64(i % 4) * 0.4, 1.2)
  }

  brush.fill(pen, "#9a713a70", flecks)
}

// Each pocket is a shaded hollow, with light pooling at its bottom and a wet glint near its top.
fn draw_pockets(pen: Pen, starter: Starter) {
  (shadows, hollows, pools, glints) = (Path2D(), Path2D(), Path2D(), Path2D())
  for hole in crumb.holes(starter) {
    add_blob(shadows, hole.corners())
    if hole.radius < 2.5 { continue }
    add_blob(hollows, hole.corners(scale: 0.84, shift: Point(0.06, 0.12)))
    if hole.radius < 6.0 { continue }
    add_blob(pools, hole.corners(scale: 0.58, shift: Point(0.14, 0.27)))
    glint = hole.center + Point(-0.38, -0.42) * hole.radius
    size = hole.radius.sqrt()
    glints.move_to(glint.x, glint.y)
    glints.ellipse(glint.x, glint.y, size * 0.62, size * 0.28, -0.75, 0, tau)
  }

  brush.fill(pen, "#b9955a", shadows)
  brush.fill(pen, "#d2b47c", hollows)
  brush.fill(pen, "#ddc28e", pools)
  brush.fill(pen, "#fffcf0c0", glints)
}
