// Paints the whole picture, from the back to the front.
import browser
import ../camera { Camera }
import ../kitchen
import ../point { Point }
import ../starter { Starter }
import ./arm
import ./breath
import ./brush { Pen }
import ./dough
import ./glass
import ./room

const fading_seconds = 0.6

pub fn draw(pen: Pen) {
  camera = aim(pen)
  room.draw(pen, camera.point_under(Point {}), kitchen.hour)
  draw_jar(pen, kitchen.starter)
  breath.draw(pen, kitchen.breaths)
}

fn draw_jar(pen: Pen, starter: Starter) {
  if not Window.matches_media("(prefers-reduced-motion: reduce)") { rattle(pen, starter.jolt) }
  glass.draw_back(pen)
  arm.draw(pen, starter.hand, 1.0)
  draw_old_jar(pen, starter.pour.seconds_gone())
  dough.draw(pen, starter)

  // A buried tool shows faintly through the paste, so that the player doesn't lose it.
  arm.draw(pen, starter.hand, 0.55)
  glass.draw_front(pen)
  glass.draw_lid(pen, starter.paste.lid)
}

// The old jar lifts and fades as a pour begins. `seconds` counts from the press.
fn draw_old_jar(pen: Pen, seconds: F64) {
  if seconds >= fading_seconds { return }
  old_jar = kitchen.old_jar else return
  pen.save()
  pen.global_alpha = 1.0 - seconds / fading_seconds
  pen.translate(0, -500.0 * seconds * seconds)
  dough.draw(pen, old_jar)
  pen.restore()
}

fn rattle(pen: Pen, jolt: F64) {
  pen.translate(0, -14.0 * jolt * (jolt * 9.4).sin().abs())
  pen.rotate(0.018 * jolt * (jolt * 15.7).sin())
}

// Gives the canvas a pixel for each of the screen's, and sets the pen to the kitchen's units.
fn aim(pen: Pen) -> Camera {
  canvas = pen.canvas
  sharpness = min(window.device_pixel_ratio, 2.0)
  width = (F64(canvas.client_width) * sharpness).to_int_clamped(1, 8000)
  height = (F64(canvas.client_height) * sharpness).to_int_clamped(1, 8000)
  if canvas.width != width { canvas.width = width }
  if canvas.height != height { canvas.height = height }

  camera = Camera { width: F64(width), height: F64(height) }
  pen.set_transform(camera.zoom(), 0, 0, camera.zoom(), camera.origin().x, camera.origin().y)
  pen.line_cap = :round
  pen.line_join = :round
  camera
}
