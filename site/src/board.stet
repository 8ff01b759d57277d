// The loaf that's open, and the shelf. An open loaf is no dialog, since the rest of the page goes
// on working round it.
import browser
import json
import ./kitchen
import ./loaf { Loaf }
import ./mood
import ./picture/bread
import ./readings { Figure }
import ./starter { Starter }

// What last had the focus, outside the open loaf.
var place: HTMLElement? = none

pub fn note_the_focus() { @place = document.active_element?.as<HTMLElement>() }

pub fn put_away() {
  // Only a tick or a feed moves gas, so this can't.
  claim never uses Starter.step
  claim never uses Starter.feed

  if kitchen.open_loaf is none { return }
  kitchen.close_loaf()
  if @place is some(element) { element.focus() }
}

// On a phone, the jar may have been scrolled out of sight.
task bring_into_view {
  run while kitchen.open_loaf is not none
  restart on kitchen.times_opened

  await next_draw()
  Window.scroll_into_view("board")
}

pub view Board() {
  // A screen reader announces what's put in a region that's already there.
  <div class="sr-only" role="status">
    if kitchen.open_loaf is some(loaf) {
      <p key={kitchen.times_opened}>"{loaf.verdict().title}. {loaf.verdict().advice}"</p>
    }
  </div>
  if kitchen.open_loaf is some(loaf) {
    <section
      id="board"
      class="board"
      aria-label="Loaf"
      tabindex="-1"
      on.focusin={event.stop_propagation()}
    >
      <button class="small" on.click={put_away()}>"Close"</button>
      <Picture loaf={loaf} pixels={1080}/>
      <h2>{loaf.verdict().title}</h2>
      <p>{loaf.verdict().advice}</p>
      <dl class="figures">
        <Figure label="Flour" value={loaf.flour.label}/>
        <Figure label="Time since fed" value={mood.time_text(loaf.hours)}/>
        <Figure label="Gas" value={loaf.gas().with_noun("unit", "units")}/>
        <Figure label="Holes" value="{loaf.holes.size}"/>
        <Figure label="Largest hole" value={loaf.largest_hole().with_noun("unit", "units")}/>
      </dl>
    </section>
  }
}

pub view Loaves() {
  <section class="shelf" aria-label="Shelf">
    <h2>
      "Shelf" if kitchen.loaves.best is not none { <span>"Best"</span> }
    </h2>
    <div class="loaves">
      // Keyed by place, a button keeps the focus when a new loaf moves the others along.
      for i, loaf in kitchen.loaves.recent key i {
        <Shelved kind="recent" label="Loaf {i + 1}" loaf={loaf}/>
      }
      if kitchen.loaves.best is some(loaf) {
        <Shelved kind="best" label="Best" loaf={loaf}/>
      }
      if kitchen.loaves.recent.is_empty() { <p class="caption">"Nothing baked yet."</p> }
    </div>
    if kitchen.is_shelf_unsaved {
      <p class="caption">"This browser wouldn’t save the shelf."</p>
    }
  </section>
}

view Shelved(kind: Literal, label: Str, loaf: Loaf) {
  // Opening a loaf moves no gas.
  claim never uses Starter.step
  claim never uses Starter.feed

  name = "{label}: {loaf.verdict().title}, {loaf.gas().with_noun("unit", "units")}"

  <button class="plain {kind}" aria-label={name} title={name} on.click={kitchen.open(loaf)}>
    <Picture loaf={loaf} pixels={162}/>
  </button>
}

view Picture(loaf: Loaf, pixels: Int) {
  // The canvas is painted just once, so another loaf gets a new one.
  <canvas
    key={json.encode(loaf)}
    width={pixels}
    height={(F64(pixels) * bread.height / bread.width).to_int_clamped()}
    role="img"
    aria-label="The loaf, cut open"
    on.mount={bread.draw(element, loaf)}
  ></canvas>
}
