// The buttons beside the jar.
import ./culture { Warmth }
import ./kitchen { Speed }

pub view Settings() {
  <section class="settings" aria-label="Kitchen">
    <Choices label="Hours">
      for speed in Speed.all {
        <button aria-pressed={speed == kitchen.speed} on.click={kitchen.set_speed(speed)}>
          {speed.label}
        </button>
      }
    </Choices>
    <Choices label="Kitchen">
      for warmth in Warmth.all {
        <button
          aria-pressed={warmth == kitchen.starter.warmth}
          on.click={kitchen.set_warmth(warmth)}
        >
          {warmth.label}
        </button>
      }
    </Choices>
  </section>
}

view Choices(label: Str, children: view()) {
  <span class="caption" aria-hidden="true">{label}</span>
  <div class="segmented" role="group" aria-label={label}>children()</div>
}
