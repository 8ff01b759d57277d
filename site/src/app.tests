import test_tabs { BrowserTab, TestColor, css, wait }
import ./point { Point }
import ./page_tests/helpers {
  all_figures, click_at, color_at, condition, figure, finish_pouring, is_all_counted, let_go,
  middle, mischief_count, number, open_kitchen, point_at, shows_paste, skip, stir, ticked_off,
}

with test_tabs

test "the figures agree with each other, with the bar and with the picture" {
  set_time_limit(180s)
  tab = open_kitchen()
  expect figure(tab, "Since fed") == "3h 00m" and tab.is_visible("Young and springy")
  expect figure(tab, "Gluten") == "96%"
  skip(tab, 2)
  wait(500ms)
  expect figure(tab, "Since fed") == "5h 00m"
  expect is_all_counted(tab) and 200 < number(tab, "Pockets") < 420
  expect number(tab, "Trapped") > number(tab, "Dissolved") > number(tab, "Escaped") > 0

  for label in ["Pockets", "Dissolved", "Trapped", "Escaped"] {
    expect figure(tab, label) == number(tab, label).with_commas()
  }

  counts = ["Dissolved", "Trapped", "Escaped"].map(label => F64(number(tab, label)))
  whole_bar = tab.bounding_box(css(".bar")).width
  for i, part in tab.bounding_boxes(css(".bar span")) {
    expect part.width.is_near(whole_bar * counts[i] / counts.sum(), 1.0)
  }

  height = figure(tab, "Height").replace("×", "").to_float() else panic("not a number")
  level = -14.0 - 163.0 * height
  expect shows_paste(tab, 60.0, level + 35.0) and not shows_paste(tab, 60.0, level - 40.0)
}

test "an old batch caves in at a click, and its gas is counted as escaped" {
  set_time_limit(180s)
  tab = open_kitchen()
  tab.click("Warm")
  skip(tab, 7)
  wait(1s)
  expect tab.is_visible("Old and fragile")
  (trapped, escaped) = (number(tab, "Trapped"), number(tab, "Escaped"))
  click_at(tab, 0.0, -200.0)
  wait(3s)
  lost = trapped - number(tab, "Trapped")
  expect lost > trapped / 5 and number(tab, "Escaped") == escaped + lost and is_all_counted(tab)
}

test "the chosen flour goes in at the next feed, which can't be doubled" {
  set_time_limit(180s)
  tab = open_kitchen()
  tab.click("Pause")
  tab.click("Rye")
  expect figure(tab, "Gluten") == "96%"
  made = figure(tab, "Gas made")
  tab.click("Feed")
  expect tab.is_disabled("Feed") and tab.is_visible("Being fed")
  wait(4s)
  expect tab.is_enabled("Feed") and figure(tab, "Since fed") == "0h 00m"
  expect figure(tab, "Gluten") == "65%"
  expect figure(tab, "Gas made") == made and is_all_counted(tab)
}

test "the paste is drawn rising past the rubber band" {
  set_time_limit(180s)
  tab = open_kitchen()
  wait(200ms)
  expect shows_paste(tab, 0.0, -100.0) and not shows_paste(tab, 0.0, -260.0)
  tab.click("Race")
  wait(3s)
  expect shows_paste(tab, 0.0, -260.0)
}

test "a thump on the counter joins pockets, with the sound on or off" {
  set_time_limit(180s)
  tab = open_kitchen()
  is_muted = each(false, true)
  if is_muted { tab.click("Sound") }
  expect tab.attribute("Sound", "aria-pressed") == "{not is_muted}"
  skip(tab, 3)
  before = number(tab, "Pockets")
  click_at(tab, -220.0, 10.0)
  wait(500ms)
  expect number(tab, "Pockets") < before - 10 and is_all_counted(tab)
}

test "the front of the counter can be thumped, beside the buttons" {
  set_time_limit(180s)
  tab = open_kitchen()
  skip(tab, 3)
  before = number(tab, "Pockets")
  click_at(tab, -240.0, 70.0)
  wait(500ms)
  expect number(tab, "Pockets") < before - 10
}

// The spoon's handle crosses this point only while the spoon is in the middle of the jar.
fn shows_spoon(tab: BrowserTab) -> Bool { shows_paste(tab, 0.0, -430.0) }

test "the keyboard stirs the gas out" {
  set_time_limit(180s)
  tab = open_kitchen()
  skip(tab, 2)
  trapped = number(tab, "Trapped")
  tab.press("s")
  expect tab.is_visible("Drag round the jar to stir it")
  tab.focus(css(".jar"))
  tab.key_down("space")
  for key in ["left", "right", "left", "right"] {
    for _ in 0..8 { tab.press(key) }
    wait(700ms)
  }

  expect number(tab, "Trapped") < trapped * 9 / 10 and is_all_counted(tab)
}

test "the hand lets go if the focus leaves while Space is held" {
  set_time_limit(180s)
  tab = open_kitchen()
  tab.click("Stir")
  tab.focus(css(".jar"))
  tab.key_down("space")
  wait(1s)
  expect shows_spoon(tab)
  tab.focus("Prod")
  wait(3s)
  expect not shows_spoon(tab)
}

test "a second finger doesn't take over the hand, and a canceled touch lets it go" {
  set_time_limit(180s)
  tab = open_kitchen(has_touch: true)
  tab.click("Stir")
  tab.finger_down(css(".jar"), middle(tab), 500.0)
  tab.finger_down(css(".jar"), middle(tab) + 100.0, 500.0, finger: 2)
  tab.finger_up(finger: 2)
  wait(4s)
  expect shows_spoon(tab)
  tab.cancel_touch()
  wait(3s)
  expect not shows_spoon(tab)
}

test "the page fits a small phone" {
  set_time_limit(180s)
  tab = open_kitchen()
  tab.resize(340, 640)
  expect not tab.overflows_horizontally(css("html"))
  expect tab.bounding_boxes(css(".tools button"))
    .all(box => box.x >= 0.0 and box.x + box.width <= 340.0)
}

test "the tools fit a phone that's on its side" {
  set_time_limit(180s)
  tab = open_kitchen()
  tab.resize(667, 375)
  stage = tab.bounding_box(css(".stage"))
  expect tab.bounding_boxes(css(".tools button"))
    .all(box => box.x >= 0.0 and box.x + box.width <= stage.width)
}

// Whether these elements sit side by side inside another, with none overlapping the next.
fn are_in_a_row(tab: BrowserTab, selector: Literal, within: Literal) -> Bool {
  frame = tab.bounding_box(css(within))
  var edge = frame.x
  for box in tab.bounding_boxes(css(selector)) {
    if box.x < edge - 0.5 { return false }
    edge = box.x + box.width
  }

  edge <= frame.x + frame.width + 0.5
}

test "in a window of any shape, no control is cut off or covered" {
  set_time_limit(300s)
  tab = open_kitchen()

  // The spoon has the longer hint.
  tab.click("Stir")
  var misfits = List<(Int, Int)>()
  for height in [320, 600, 1000] {
    for width in 320..=920 by 20 {
      tab.resize(width, height)
      fits = are_in_a_row(tab, ".tools button", ".stage")
        and are_in_a_row(tab, ".hint, .sound", ".stage")
        and not tab.overflows_horizontally(css(".panel"))
        and not tab.overflows_horizontally(css("html"))
      if not fits { misfits.push((width, height)) }
    }
  }

  expect misfits == []
}

test "the pointer reaches all of the picture that isn't next to a button" {
  set_time_limit(300s)
  tab = open_kitchen()
  (width, height) = each((900, 700), (667, 375))
  tab.resize(width, height)
  canvas = tab.bounding_box(css(".jar"))
  buttons = tab.bounding_boxes(css(".stage button"))
  var reached = 0
  for row in 0..12 {
    for column in 0..8 {
      (x, y) = (canvas.width * (F64(column) + 0.2) / 8.0, canvas.height * (F64(row) + 0.5) / 12.0)
      is_by_a_button = buttons.any(box => {
        -16.0 < x - box.x < box.width + 16.0 and -16.0 < y - box.y < box.height + 16.0
      })

      if is_by_a_button { continue }

      // This step fails if anything else is in the way.
      tab.point_at(css(".jar"), x, y)
      reached += 1
    }
  }

  expect reached > 70
}

test "a prod on the first screen bounces back, and is ticked off" {
  set_time_limit(180s)
  tab = open_kitchen()
  tab.click("Pause")
  expect mischief_count(tab) == "0 of 8"
  click_at(tab, 0.0, -150.0)
  wait(2s)
  expect shows_paste(tab, 0.0, -190.0)
  expect ticked_off(tab) == ["Bounce a finger off a young batch"]
  expect mischief_count(tab) == "1 of 8"
}

test "each letter does what the keyboard's list says" {
  set_time_limit(180s)
  tab = open_kitchen()
  skip(tab, 3)
  tab.click("Stir")
  tab.press("p")
  expect tab.is_visible("Press on the jar to prod it")
  before = number(tab, "Pockets")
  tab.press("t")
  wait(500ms)
  expect number(tab, "Pockets") < before - 10 and not tab.is_visible("Being fed")
  tab.press("f")
  expect tab.is_visible("Being fed")
}

test "cool rye is lively but sluggish, until the kitchen is warmed" {
  set_time_limit(180s)
  tab = open_kitchen()
  for label in ["Cool", "Rye", "Feed"] { tab.click(label) }
  wait(3.4s)
  skip(tab, 9)
  expect condition(tab)
    == ["Lively", "It’s sluggish in the cool, and may not reach its lid. Try a warmer kitchen."]
  tab.click("Mild")
  expect condition(tab) == ["Lively", "Its walls are stretching thin. Could you leave it alone?"]
}

const stir_deed = "Stir half the gas out in one go"

test "a spoon that's held still while the hours race isn't a stir" {
  set_time_limit(300s)
  tab = open_kitchen()
  tab.click("Stir")
  tab.click("Race")
  point_at(tab, 0.0, -170.0)
  tab.pointer_down()
  wait(22s)
  let_go(tab)
  expect not ticked_off(tab).has(stir_deed)
}

test "a hard stir is ticked off on letting go, even if the yeast makes up the gas" {
  set_time_limit(300s)
  tab = open_kitchen()
  skip(tab, 3)
  tab.click("Stir")
  tab.click(each("Pause", "Fast"))
  stir(tab, 8)
  expect not ticked_off(tab).has(stir_deed)
  let_go(tab)
  expect ticked_off(tab).has(stir_deed)
}

test "arrow keys and a touch can stir, but holding Space or a finger still can't" {
  set_time_limit(300s)
  (has_touch, is_moved) = (each(false, true), each(false, true))
  tab = open_kitchen(has_touch: has_touch)
  tab.click("Warm")
  skip(tab, 6)
  tab.click("Stir")
  tab.click("Race")
  trapped = number(tab, "Trapped")
  tab.focus(css(".jar"))
  if has_touch { tab.finger_down(css(".jar"), middle(tab), 450.0) } else { tab.key_down("space") }
  for turn in 0..10 {
    (key, x) = if turn % 2 == 0 { ("left", -90.0) } else { ("right", 90.0) }
    match (has_touch, is_moved) {
      (false, false) => tab.key_repeat("space")
      (false, true) => for _ in 0..4 { tab.press(key) }
      (true, false) => tab.finger_move(css(".jar"), middle(tab), 450.0)
      (true, true) => tab.finger_move(css(".jar"), middle(tab) + x, 450.0)
    }

    wait(400ms)
  }

  if has_touch { tab.finger_up() } else { tab.key_up("space") }
  wait(200ms)
  expect number(tab, "Trapped") < trapped / 2
  expect ticked_off(tab).has(stir_deed) == is_moved
}

test "a thump is ticked off with the hand away, but not in the middle of a stir" {
  set_time_limit(300s)
  (hours, is_stirring) = each((5, true), (7, true), (7, false))
  tab = open_kitchen()
  skip(tab, hours - 3)
  tab.click("Stir")
  if is_stirring { stir(tab, 2, is_thumped: true) } else { tab.press("t") }
  wait(500ms)
  expect ticked_off(tab).has("Break 30 walls with one thump") != is_stirring
}

test "Feed keeps the focus through its pour, and does nothing until that's over" {
  set_time_limit(180s)
  tab = open_kitchen()
  tab.focus("Thump")
  tab.press("tab")
  tab.press("enter")
  wait(1s)
  expect tab.is_visible("Being fed") and tab.is_focused("Feed") and tab.is_disabled("Feed")
  expect tab.attribute("Feed", "aria-disabled") == "true"
  tab.press("enter")

  // A pour takes 3.4 seconds, so a second one would still be going.
  wait(2.6s)
  expect not tab.is_visible("Being fed") and tab.is_focused("Feed") and tab.is_enabled("Feed")
  tab.press("enter")
  expect tab.is_visible("Being fed")
}

// These are read from the page, so that one that's added later is tested too.
fn controls_of(tab: BrowserTab) -> List<Text> {
  worded = "button:not(.loaves *), summary"
  found = tab.texts(css(worded)).map(text => css(worded, text: text))
  expect found.size >= 17
  found
    + List.filled_by(tab.count(css(".loaves button")), i => css(".loaves > :nth-child({i + 1})"))
}

test "every control keeps the focus when it's pressed, and when a feed begins under it" {
  set_time_limit(300s)
  tab = open_kitchen()

  // This puts a loaf on the shelf.
  tab.click("Bake")
  tab.click("Close")
  for control in controls_of(tab) {
    tab.reload()
    tab.focus(control)
    for key in ["enter", "space", "f"] {
      tab.press(key)
      wait(100ms)
      expect tab.is_focused(control)
    }
  }
}

data Count { made: Int = 0, escaped: Int = 0 }

fn Count.expect_no_fall(edit self, tab: BrowserTab) {
  now = Count { made: number(tab, "Gas made"), escaped: number(tab, "Escaped") }
  expect now.made >= @made and now.escaped >= @escaped
  self = now
}

test "the settings leave the jar as it was, and the speeds only move it on" {
  set_time_limit(180s)
  tab = open_kitchen()
  skip(tab, 3)
  wait(2s)
  made = number(tab, "Gas made")
  for label in ["Cool", "Mild", "Warm", "White", "Wholemeal", "Rye", "Prod", "Stir", "Sound"] {
    tab.click(label)
    wait(100ms)
    expect figure(tab, "Since fed") == "6h 00m" and number(tab, "Gas made") == made
  }

  var count = Count { made, escaped: number(tab, "Escaped") }
  for (label, time) in [("Slow", "6h 09m"), ("Fast", "6h 33m"), ("Race", "7h 33m")] {
    tab.click(label)
    count.expect_no_fall(tab)
    wait(1s)
    count.expect_no_fall(tab)
    expect figure(tab, "Since fed") == time
  }
}

type Input =
  | button(Text)
  | key(Text)
  | point_at(x: F64, y: F64)
  | pointer_down
  | pointer_up
  | finger_down
  | cancel_touch
  | hide

fn give(tab: BrowserTab, input: Input) {
  match input {
    :button(target) => tab.press_in(target, "enter")
    :key(key) => tab.press_in(css(".jar"), key)
    :point_at(x, y) => point_at(tab, x, y)
    :pointer_down => tab.pointer_down()
    :pointer_up => tab.pointer_up()
    :finger_down => tab.finger_down(css(".jar"), middle(tab), 500.0)
    :cancel_touch => tab.cancel_touch()
    :hide => {
      tab.hide()
      tab.show()
    }
  }
}

fn inputs_of(tab: BrowserTab) -> List<Input> {
  var inputs = controls_of(tab).map(control => Input.button(control))

  // Bake or the shelf has left a loaf open.
  inputs.push(:button("Close"))
  for command in commands { inputs.push(:key(command.keys)) }
  for key in ["left", "right", "up", "down", "space"] { inputs.push(:key(key)) }

  // These press the jar, and then the counter.
  inputs.extend([:point_at(0.0, -150.0), :pointer_down, :point_at(60.0, -100.0), :pointer_up])
  inputs.extend([:point_at(-220.0, 10.0), :pointer_down, :pointer_up])
  inputs.extend([:finger_down, :cancel_touch, :hide])
  inputs
}

test "no control, key or gesture lowers the gas made or escaped, before, in or after a pour" {
  set_time_limit(600s)
  tab = open_kitchen(has_touch: true)
  var count = Count {}
  for (is_pouring, flour) in [(false, "White"), (true, "Wholemeal"), (false, "Rye")] {
    // This puts the count well ahead of a new jar's, and of the one that was last thrown away.
    skip(tab, 2)
    count.expect_no_fall(tab)
    for input in inputs_of(tab) {
      if is_pouring { tab.press("f") } else { finish_pouring(tab) }
      count.expect_no_fall(tab)
      give(tab, input)
      wait(50ms)
      count.expect_no_fall(tab)
    }

    finish_pouring(tab)
    tab.click(flour)
    tab.click("Feed")
    finish_pouring(tab)
    count.expect_no_fall(tab)
  }
}

fn has_no_pockets(tab: BrowserTab) -> Bool {
  number(tab, "Trapped") == 0 and number(tab, "Pockets") == 0
}

// Presses Feed, and expects all that was trapped to escape at once, with the dissolved gas that
// goes.
fn feed_and_count(tab: BrowserTab) {
  (made, escaped) = (number(tab, "Gas made"), number(tab, "Escaped"))
  (dissolved, trapped) = (number(tab, "Dissolved"), number(tab, "Trapped"))
  tab.click("Feed")
  expect has_no_pockets(tab) and number(tab, "Gas made") == made
  expect number(tab, "Escaped") == escaped + trapped + dissolved - number(tab, "Dissolved")
}

test "a feed knocks out every pocket, and the flat paste can be bounced on and fed again" {
  set_time_limit(180s)
  tab = open_kitchen()
  tab.click("Pause")
  expect 3400 <= number(tab, "Trapped") <= 3500 and 2100 <= number(tab, "Dissolved") <= 2160
  feed_and_count(tab)
  expect 620 <= number(tab, "Dissolved") <= 640
  wait(8.4s)
  expect has_no_pockets(tab) and ticked_off(tab) == []
  click_at(tab, 0.0, -150.0)
  wait(3s)
  expect ticked_off(tab) == ["Bounce a finger off a young batch"]
  feed_and_count(tab)
}

// Of 100 places across the bottom of the jar, how many are as dark as a pocket.
fn hollows_shown(tab: BrowserTab) -> Int {
  List
    .filled_by(100, i => Point(F64(i % 25) * 8.0 - 96.0, F64(i / 25) * -10.0 - 25.0))
    .count(at => color_at(tab, at.x, at.y).b < 150)
}

test "a ripe batch's pockets are drawn shrinking away, and it wakes up at the rubber band" {
  set_time_limit(300s)
  tab = open_kitchen()
  skip(tab, 7)
  before = hollows_shown(tab)
  feed_and_count(tab)
  wait(700ms)
  halfway = hollows_shown(tab)
  wait(7.7s)
  expect before > halfway > before / 4 and hollows_shown(tab) < before / 10
  expect tab.is_visible("Waking up") and figure(tab, "Height") == "1.0×" and has_no_pockets(tab)
  for x in [-80.0, 0.0, 60.0] {
    expect shows_paste(tab, x, -177.0 + 25.0) and not shows_paste(tab, x, -177.0 - 25.0)
  }
}

test "F knocks back a batch that has spilled, and a second F changes no figure" {
  set_time_limit(300s)
  tab = open_kitchen()
  skip(tab, 11)
  expect [-166.0, 166.0].any(x => shows_paste(tab, x, -300.0))
  tab.press("f")
  expect has_no_pockets(tab)
  wait(1s)
  expect not [-166.0, 166.0].any(x => shows_paste(tab, x, -300.0))
  figures = all_figures(tab)
  tab.press("f")
  expect all_figures(tab) == figures
  wait(7.4s)
  expect figure(tab, "Height") == "1.0×" and has_no_pockets(tab)
}

test "a spoon that's held through a feed earns nothing" {
  set_time_limit(300s)
  tab = open_kitchen()
  skip(tab, 7)
  tab.click("Stir")
  point_at(tab, 0.0, -170.0)
  tab.pointer_down()
  wait(2s)
  done = ticked_off(tab)
  tab.press("f")
  wait(4s)
  let_go(tab)
  wait(2s)
  expect has_no_pockets(tab) and ticked_off(tab) == done
}

fn expect_a_clean_pour(tab: BrowserTab) {
  finish_pouring(tab)
  wait(5s)
  expect figure(tab, "Height") == "1.0×" and mischief_count(tab) == "0 of 8"
}

test "reaching across the jar to feed or bake doesn't spill the pour" {
  set_time_limit(300s)
  (way, delay) = each(("Feed", 1s), ("f", 500ms), ("Bake", 1s))
  tab = open_kitchen()
  tab.click("Pause")
  point_at(tab, 0.0, -186.0)
  wait(delay)
  if way == "f" { tab.press(way) } else { tab.click(way) }
  expect_a_clean_pour(tab)
}

test "a click during a pour spills nothing and earns nothing, and a later one still bounces" {
  set_time_limit(300s)
  tab = open_kitchen()
  tab.click("Pause")
  tab.click("Feed")
  wait(each(500ms, 1.5s))
  click_at(tab, 0.0, -186.0)
  expect_a_clean_pour(tab)
  click_at(tab, 0.0, -150.0)
  wait(3s)
  expect ticked_off(tab) == ["Bounce a finger off a young batch"]
}

// The picture on both sides of the jar at one height, in a window that's wide enough to show it
// all. Frames are slow at that size, so the window is narrowed again.
fn colors_beside_the_jar(tab: BrowserTab, y: F64) -> List<TestColor> {
  tab.resize(1600, 700)
  wait(50ms)
  colors = List.filled_by(56, i => {
    x = (200.0 + F64(i / 2) * 8.0) * (if i % 2 == 0 { -1.0 } else { 1.0 })
    color_at(tab, x, y)
  })

  tab.resize(900, 700)
  colors
}

test "in a wide window, flung paste is drawn lying low on the counter, until a feed clears it" {
  set_time_limit(300s)
  tab = open_kitchen()

  // Not every jar flings paste clear. The fourth does.
  for _ in 0..3 { tab.reload() }
  tab.click("Race")
  wait(3.5s)
  tab.click("Pause")
  (low, high) = (colors_beside_the_jar(tab, -5.0), colors_beside_the_jar(tab, -75.0))
  stir(tab, 8)
  let_go(tab)
  wait(12s)
  expect colors_beside_the_jar(tab, -5.0) != low and colors_beside_the_jar(tab, -75.0) == high
  expect is_all_counted(tab)
  tab.click("Feed")
  wait(1s)
  expect colors_beside_the_jar(tab, -5.0) == low
}

test "drumming below the rim isn't ticked off as letting it rise, but rising afterward is" {
  set_time_limit(300s)
  tab = open_kitchen()
  skip(tab, 3)
  for _ in 0..40 {
    tab.press("t")
    wait(250ms)
  }

  wait(2s)
  expect not ticked_off(tab).any(deed => deed.starts_with("Let it"))
  skip(tab, 3)
  expect ticked_off(tab).has("Let it lift its lid")
}
