// The canvas, and the loop that keeps it moving.
import browser
import ./kitchen
import ./picture/scene

fn animate(canvas: HTMLCanvasElement) {
  pen = canvas.get_context("2d") else return
  var last_frame = await Window.next_frame()
  loop {
    scene.draw(pen, kitchen.starter, kitchen.hour)
    now = await Window.next_frame()
    kitchen.pass((now - last_frame) / 1000.0)
    last_frame = now
  }
}

pub view Stage() {
  <div class="stage">
    <canvas role="img" aria-label="A jar of starter" on.mount={await animate(element)}></canvas>
  </div>
}
