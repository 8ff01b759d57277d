// A loaf on a board, with its cut face toward the player.
import browser
import random { Rng }
import ../culture { Flour }
import ../loaf { Loaf }
import ../point { Point }
import ../slice { Slice, top_of }
import ./brush { Pen, box, fade, oval }

// The picture's size in the slice's units, and where the middle of the loaf meets the board.
pub const width = 540.0
pub const height = 360.0
pub const origin: Point = Point(255.0, 306.0)

const crust = 9.0

// The far end of the loaf is this far from its cut face.
const depth: Point = Point(78.0, -66.0)

pub fn draw(canvas: HTMLCanvasElement, loaf: Loaf) {
  pen = canvas.get_context("2d") else return
  zoom = F64(canvas.width) / width
  pen.set_transform(zoom, 0, 0, zoom, origin.x * zoom, origin.y * zoom)
  pen.line_cap = :round
  pen.line_join = :round
  face = slice.of(loaf)
  var rng = random.new(loaf.gas())
  draw_board(pen)

  // A loaf that's too tall for the picture is seen from further back.
  fit = min(1.0, (origin.y - 4.5 * crust) / -top_of(face.edge))
  pen.scale(fit, fit)
  draw_crust(pen, face.edge, edit rng)
  draw_crumb(pen, face.edge, loaf.flour, edit rng)
  for hole in face.holes { draw_hole(pen, hole, loaf.flour) }
  for _ in 0..26 {
    at = Point(rng.float() * 440.0 - 210.0, 17.0 + rng.float() * 16.0)
    color = if rng.chance(0.4) { "#8a4a1c" } else { shade(loaf.flour, 88.0) }
    oval(pen, color, at, 1.0 + rng.float() * 2.0, 0.8 + rng.float())
  }
}

fn draw_board(pen: Pen) {
  box(pen, "#96622f", -246.0, -80.0, 522.0, 128.0, round: 20.0)
  box(pen, "#d3a268", -246.0, -88.0, 522.0, 127.0, round: 20.0)
  for y in [-66.0, -36.0, -4.0, 24.0] { box(pen, "#7d4f2524", -238.0, y, 506.0, 1.4) }
  oval(pen, "#2a160826", Point(34.0, -20.0), 224.0, 42.0)
  oval(pen, "#2a160840", Point(4.0, 7.0), 180.0, 10.0)
}

fn path_round(corners: [Point]) -> Path2D {
  path = Path2D()
  for corner in corners { path.line_to(corner.x, corner.y) }
  path.close_path()
  path
}

// The rest of the loaf is a stack of slices, which shrink toward its far end.
fn draw_crust(pen: Pen, edge: [Point], edit rng: Rng) {
  top = top_of(edge)
  browning =
    fade(pen, Point(-60.0, top - 30.0), Point(60.0, 20.0), ["#d18f3e", "#9c5220", "#612c12"])
  pen.fill_style = browning
  pen.stroke_style = browning
  pen.line_width = 2.0 * crust
  for step in 0..=40 {
    section = path_round(edge.map(corner => set_back(corner, F64(step) / 40.0)))
    pen.fill(section)
    pen.stroke(section)
  }

  // The baker's slashes have opened in the oven, and flour has stuck between them.
  shoulder = edge[edge.size * 11 / 16..]
  for first in [1, 5, 9, 13] {
    slash = List.filled_by(12, i => {
      step = min(i, 11 - i)
      corner = shoulder[first + (if i < 6 and 0 < step < 5 { 2 } else { 1 })]
      set_back(corner, 0.08 + F64(step) * 0.11) + Point(3.0, -4.0)
    })

    brush.stroke(pen, "#5e2a1090", 5.0, path_round(slash))
    brush.fill(pen, "#eec27c", path_round(slash))
    brush.stroke(pen, "#eec27c", 1.5, path_round(slash))
  }

  for _ in 0..700 {
    place = rng.below(shoulder.size - 5)
    corner = shoulder[place] + (shoulder[place + 1] - shoulder[place]) * rng.float()
    brush.disc(
      pen,
      "#fff6e038",
      set_back(corner, rng.float()) + Point(2.0, -5.0),
      0.4 + rng.float(),
    )
  }
}

// Where a corner of the cut face is, this share of the way to the far end.
fn set_back(corner: Point, share: F64) -> Point {
  corner * (1.0 - 0.34 * share * share) + depth * share
}

fn draw_crumb(pen: Pen, edge: [Point], flour: Flour, edit rng: Rng) {
  face = path_round(edge)
  top = top_of(edge)
  brush.stroke(pen, "#64300f", 2.0 * crust, face)
  brush.stroke(pen, "#a9611f", 1.4 * crust, face)
  brush.stroke(pen, "#d59c4f", 0.6 * crust, face)
  pen.fill_style = fade(pen, Point(0.0, top), Point {}, [shade(flour, 91.0), shade(flour, 85.0)])
  pen.fill(face)
  pen.save()
  pen.clip(face)
  for reach in [4.0, 10.0, 20.0] { brush.stroke(pen, "#c98c3a1c", reach, face) }

  // The grain is drawn in strokes, so that none of it can be taken for a hole.
  for color in ["#ffffff48", "#8a5f2a20"] {
    grain = Path2D()
    for _ in 0..(-top * 6.0).to_int_clamped() {
      at = Point(rng.float() * 440.0 - 220.0, rng.float() * top)
      grain.move_to(at.x, at.y)
      grain.line_to(at.x + rng.float() * 5.0 - 2.5, at.y + rng.float() * 3.0 - 1.5)
    }

    brush.stroke(pen, color, 0.8, grain)
  }

  pen.restore()
}

// A hole is in shadow under its top lip, and catches the light at its bottom.
fn draw_hole(pen: Pen, corners: [Point], flour: Flour) {
  top = top_of(corners)
  bottom = corners.map(corner => corner.y).max() else top
  x = corners[0].x
  shades = [shade(flour, 43.0), shade(flour, 62.0), shade(flour, 74.0)]
  pen.fill_style = fade(pen, Point(x, top), Point(x + (bottom - top) * 0.25, bottom), shades)
  pen.fill(path_round(corners))
}

// The crumb's color at this lightness. Coarser flour is darker.
fn shade(flour: Flour, lightness: F64) -> Text {
  bran = 1.0 - flour.gluten
  hue = 28.0 + lightness * 0.16 - bran * 28.0
  "hsl({hue} {(lightness * 0.5 + 28.0) * (1.0 - bran * 1.1)}% {lightness * (1.0 - bran * 0.85)}%)"
}
