// A jar of sourdough starter to prod, stir and thump.
import ./controls
import ./readings
import ./sound
import ./stage { Stage }

view Page() {
  <main class="light" on.click={sound.wake()}>
    <Stage/>
    <div class="panel">
      <h1>"Poking the Sourdough Starter"</h1>
      <readings.Condition/>
      <controls.Settings/>
      <readings.GasCount/>
    </div>
  </main>
}
