// A jar of sourdough starter to prod, stir and thump.
import ./controls
import ./stage { Stage }

view Page() {
  <main class="light">
    <Stage/>
    <div class="panel">
      <h1>"Poking the Sourdough Starter"</h1>
      <controls.Settings/>
    </div>
  </main>
}
