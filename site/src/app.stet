// A jar of sourdough starter to prod, stir and thump.
import widgets/shortcuts
import ./board
import ./controls
import ./foam
import ./gas { Gas }
import ./notebook { Notebook }
import ./readings
import ./sound
import ./stage { Stage }
import ./starter { Starter }
import ./kitchen

// No handler, nor anything that it calls, has another way to move gas than those that the claims in
// starter.stet cover.
claim never uses Gas.make except [Starter.ferment]
claim never uses Gas.trap except [foam.seed, foam.swell]
claim never uses Gas.dissolve except [foam.leak]
claim never uses Gas.fizz except [Starter.ferment, Starter.feed]
claim never uses Gas.join except [Starter.join_pockets]
claim never uses Gas.vent except [Starter.burst_skins, Starter.poke, Starter.feed]

// The parts of a tick run only in a tick, since the claims of `Starter.step` are what order them.
claim never uses foam.seed except [Starter.ferment]
claim never uses foam.swell except [Starter.ferment]
claim never uses foam.leak except [Starter.ferment]
claim never uses Starter.ferment except [Starter.step]
claim never uses Starter.join_pockets except [Starter.step]
claim never uses Starter.burst_skins except [Starter.step]
claim never uses Starter.poke except [Starter.step]

// Only a bake earns the deeds for loaves.
claim never uses Notebook.note_bake except [kitchen.bake]

with sound.Speaker = sound.BrowserSpeaker {}

type Move = prod | stir | thump | feed | bake | close

const commands: List<shortcuts.Command<Move>> = [
  shortcuts.Command { id: Move.prod, label: "Prod", keys: "p" },
  shortcuts.Command { id: Move.stir, label: "Stir", keys: "s" },
  shortcuts.Command { id: Move.thump, label: "Thump", keys: "t" },
  shortcuts.Command { id: Move.feed, label: "Feed", keys: "f" },
  shortcuts.Command { id: Move.bake, label: "Bake", keys: "b" },
  shortcuts.Command { id: Move.close, label: "Close the loaf", keys: "escape" },
]

var listener = shortcuts.Listener()

fn hear_key(event: KeyEvent) {
  sound.wake()
  move = @listener.press(event, commands) else return
  match move {
    :prod => kitchen.pick_up(:finger)
    :stir => kitchen.pick_up(:spoon)
    :thump => kitchen.thump()
    :feed => if not event.repeat { kitchen.feed() }
    :bake => if not event.repeat { kitchen.bake() }
    :close => board.put_away()
  }
}

// A screen reader's click may come with no pointer or key. This also hears the one that unmutes.
task hear_clicks {
  loop {
    await Window.wait_for(["click"])
    sound.wake()
  }
}

view Keys() {
  <details class="keys caption">
    <summary>"Keyboard"</summary>
    <p>"Tab to the jar. The arrow keys move your hand, and Space pushes it in."</p>
    <shortcuts.Sheet commands={commands}/>
  </details>
}

view Page() {
  <main
    class="light"
    on.pointerup={sound.wake()}
    on.keydown={hear_key(event)}
    on.focusin={board.note_the_focus()}
  >
    <Stage/>
    <div class="panel">
      <h1>"Poking the Sourdough Starter"</h1>
      <readings.Condition/>
      <controls.Settings/>
      <readings.GasCount/>
      <board.Loaves/>
      <readings.Mischief/>
      <Keys/>
    </div>
  </main>
}
