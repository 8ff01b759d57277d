// The canvas, and the loop that keeps it moving.
import browser
import ./board { Board }
import ./camera { Camera }
import ./controls
import ./jar
import ./kitchen
import ./picture/scene
import ./point { Point }

fn animate(canvas: HTMLCanvasElement) {
  pen = canvas.get_context("2d") else return
  var last_frame = await Window.next_frame()
  loop {
    scene.draw(pen)
    now = await Window.next_frame()
    kitchen.pass((now - last_frame) / 1000.0)
    last_frame = now
  }
}

// The pointer that's working the hand. Any others are ignored until it lifts.
var holder: Int? = none

fn point_of(event: PointerEvent) -> Point {
  Camera { width: event.width, height: event.height }.point_under(Point(event.x, event.y))
}

fn is_over_jar(point: Point) -> Bool { point.x.abs() < jar.half_width + 25.0 and point.y < 0.0 }

fn press(event: PointerEvent) {
  if event.button != 0 or @holder is not none { return }
  if is_over_jar(point_of(event)) {
    @holder = event.id
    kitchen.aim_at(point_of(event))
    kitchen.press()
  } else if point_of(event).y > -36.0 {
    kitchen.thump()
  }
}

fn follow(event: PointerEvent) {
  is_hovering = @holder is none and is_over_jar(point_of(event))
  if is_hovering or @holder == event.id { kitchen.aim_at(point_of(event)) }
}

fn let_go() {
  @holder = none
  kitchen.release()
}

// The arrow keys move the hand, and it pushes in for as long as Space is held.
fn steer(event: KeyEvent) {
  nudge = match event.key {
    "ArrowLeft" => Point(-24.0, 0.0)
    "ArrowRight" => Point(24.0, 0.0)
    "ArrowUp" => Point(0.0, -24.0)
    "ArrowDown" => Point(0.0, 24.0)
    " " => Point {}
    else => return
  }

  event.prevent_default()
  kitchen.aim_at(kitchen.starter.hand.aim + nudge)
  if event.key == " " and not event.repeat { kitchen.press() }
}

// A button that's let go in another window is never reported.
task let_go_on_leaving {
  loop {
    await Window.wait_for(["blur"])
    let_go()
  }
}

pub view Stage() {
  <div class="stage">
    <canvas
      class="jar"
      role="application"
      tabindex="0"
      aria-label="The jar. Arrow keys move your hand, and Space pushes it in."
      on.keydown={steer(event)}
      on.keyup={if event.key == " " and @holder is none { let_go() }}
      on.blur={let_go()}
      on.mount={await animate(element)}
      on.pointerdown={press(event)}
      on.pointermove={follow(event)}
      on.pointerup={if @holder == event.id { let_go() }}
      on.pointercancel={if @holder == event.id { let_go() }}
    ></canvas>
    <p class="hint" class.faded={kitchen.starter.hand.is_pushing()}>
      match kitchen.starter.hand.tool {
        :finger => "Press on the jar to prod it"
        :spoon => "Drag round the jar to stir it"
      }
    </p>
    <controls.Tools/>
    <Board/>
    <controls.SoundSwitch/>
  </div>
}
