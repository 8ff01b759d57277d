// The buttons beside the jar.
import icons { Icon }
import ./culture { Flour, Warmth }
import ./kitchen { Speed }
import ./probe { Tool }
import ./sound

pub view Tools() {
  <div class="tools" role="group" aria-label="Tools">
    <div class="segmented">
      for tool in Tool.all {
        <button aria-pressed={tool == kitchen.starter.hand.tool} on.click={kitchen.pick_up(tool)}>
          <Icon name={if tool == :finger { icons.pointer } else { icons.rotate_cw }}/>
          {tool.label}
        </button>
      }
    </div>
    <button on.click={kitchen.thump()}><Icon name={icons.hand_fist}/>"Thump"</button>
    <PourButton on.click={kitchen.feed()}><Icon name={icons.wheat}/>"Feed"</PourButton>
    <PourButton on.click={kitchen.bake()}><Icon name={icons.flame}/>"Bake"</PourButton>
  </div>
}

// A button that starts a pour, and is unavailable during one. If it were really disabled, it would
// lose the focus.
view PourButton(children: view(), ...button) {
  // Space presses a button as it's let go, which may be after the pour that it went down in.
  fn screen_space(event: KeyEvent) {
    is_refused = event.repeat or kitchen.starter.is_being_fed()
    if event.key == " " and is_refused { event.prevent_default() }
  }

  <button aria-disabled={kitchen.starter.is_being_fed()} on.keydown={screen_space(event)} ...>
    children()
  </button>
}

pub view SoundSwitch() {
  <button
    class="icon sound"
    aria-label="Sound"
    aria-pressed={sound.is_on}
    on.click={sound.toggle()}
  >
    <Icon name={if sound.is_on { icons.volume_2 } else { icons.volume_x }}/>
  </button>
}

pub view Settings() {
  <section class="settings" aria-label="Kitchen">
    <Choices label="Hours">
      for speed in Speed.all {
        <button aria-pressed={speed == kitchen.speed} on.click={kitchen.set_speed(speed)}>
          {speed.label}
        </button>
      }
    </Choices>
    <Choices label="Kitchen">
      for warmth in Warmth.all {
        <button
          aria-pressed={warmth == kitchen.starter.warmth}
          on.click={kitchen.set_warmth(warmth)}
        >
          {warmth.label}
        </button>
      }
    </Choices>
    <Choices label="Next feed">
      for flour in Flour.all {
        <button aria-pressed={flour == kitchen.next_flour} on.click={kitchen.choose_flour(flour)}>
          {flour.label}
        </button>
      }
    </Choices>
  </section>
}

view Choices(label: Str, children: view()) {
  <span class="caption" aria-hidden="true">{label}</span>
  <div class="segmented" role="group" aria-label={label}>children()</div>
}
