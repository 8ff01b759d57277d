import test_tabs { BrowserTab, css, wait }
import ./point { Point }
import ./page_tests/helpers {
  all_figures, click_at, color_at, figure, finish_pouring, is_all_counted, let_go, middle,
  mischief_count, number, open_kitchen, point_at, shows_paste, skip, stir, ticked_off,
}

with test_tabs

test "the chosen flour goes in at the next feed, which can't be doubled" {
  set_time_limit(180s)
  tab = open_kitchen()
  tab.click("Pause")
  tab.click("Rye")
  expect figure(tab, "Gluten") == "96%"
  made = figure(tab, "Gas made")
  tab.click("Feed")
  expect tab.is_disabled("Feed") and tab.is_visible("Being fed")
  wait(4s)
  expect tab.is_enabled("Feed") and figure(tab, "Since fed") == "0h 00m"
  expect figure(tab, "Gluten") == "65%"
  expect figure(tab, "Gas made") == made and is_all_counted(tab)
}

test "a prod on the first screen bounces back, and is ticked off" {
  set_time_limit(180s)
  tab = open_kitchen()
  tab.click("Pause")
  expect mischief_count(tab) == "0 of 8"
  click_at(tab, 0.0, -150.0)
  wait(2s)
  expect shows_paste(tab, 0.0, -190.0)
  expect ticked_off(tab) == ["Bounce a finger off a young batch"]
  expect mischief_count(tab) == "1 of 8"
}

const stir_deed = "Stir half the gas out in one go"

test "a spoon that's held still while the hours race isn't a stir" {
  set_time_limit(300s)
  tab = open_kitchen()
  tab.click("Stir")
  tab.click("Race")
  point_at(tab, 0.0, -170.0)
  tab.pointer_down()
  wait(22s)
  let_go(tab)
  expect not ticked_off(tab).has(stir_deed)
}

test "a hard stir is ticked off on letting go, even if the yeast makes up the gas" {
  set_time_limit(300s)
  tab = open_kitchen()
  skip(tab, 3)
  tab.click("Stir")
  tab.click(each("Pause", "Fast"))
  stir(tab, 8)
  expect not ticked_off(tab).has(stir_deed)
  let_go(tab)
  expect ticked_off(tab).has(stir_deed)
}

test "arrow keys and a touch can stir, but holding Space or a finger still can't" {
  set_time_limit(300s)
  (has_touch, is_moved) = (each(false, true), each(false, true))
  tab = open_kitchen(has_touch: has_touch)
  tab.click("Warm")
  skip(tab, 6)
  tab.click("Stir")
  tab.click("Race")
  trapped = number(tab, "Trapped")
  tab.focus(css(".jar"))
  if has_touch { tab.finger_down(css(".jar"), middle(tab), 450.0) } else { tab.key_down("space") }
  for turn in 0..10 {
    (key, x) = if turn % 2 == 0 { ("left", -90.0) } else { ("right", 90.0) }
    match (has_touch, is_moved) {
      (false, false) => tab.key_repeat("space")
      (false, true) => for _ in 0..4 { tab.press(key) }
      (true, false) => tab.finger_move(css(".jar"), middle(tab), 450.0)
      (true, true) => tab.finger_move(css(".jar"), middle(tab) + x, 450.0)
    }

    wait(400ms)
  }

  if has_touch { tab.finger_up() } else { tab.key_up("space") }
  wait(200ms)
  expect number(tab, "Trapped") < trapped / 2
  expect ticked_off(tab).has(stir_deed) == is_moved
}

test "a thump is ticked off with the hand away, but not in the middle of a stir" {
  set_time_limit(300s)
  (hours, is_stirring) = each((5, true), (7, true), (7, false))
  tab = open_kitchen()
  skip(tab, hours - 3)
  tab.click("Stir")
  if is_stirring { stir(tab, 2, is_thumped: true) } else { tab.press("t") }
  wait(500ms)
  expect ticked_off(tab).has("Break 30 walls with one thump") != is_stirring
}

test "Feed keeps the focus through its pour, and does nothing until that's over" {
  set_time_limit(180s)
  tab = open_kitchen()
  tab.focus("Thump")
  tab.press("tab")
  tab.press("enter")
  wait(1s)
  expect tab.is_visible("Being fed") and tab.is_focused("Feed") and tab.is_disabled("Feed")
  expect tab.attribute("Feed", "aria-disabled") == "true"
  tab.press("enter")

  // A pour takes 3.4 seconds, so a second one would still be going.
  wait(2.6s)
  expect not tab.is_visible("Being fed") and tab.is_focused("Feed") and tab.is_enabled("Feed")
  tab.press("enter")
  expect tab.is_visible("Being fed")
}

// These are read from the page, so that one that's added later is tested too.
fn controls_of(tab: BrowserTab) -> List<Text> {
  worded = "button:not(.loaves *), summary"
  found = tab.texts(css(worded)).map(text => css(worded, text: text))
  expect found.size >= 17
  found
    + List.filled_by(tab.count(css(".loaves button")), i => css(".loaves > :nth-child({i + 1})"))
}

test "every control keeps the focus when it's pressed, and when a feed begins under it" {
  set_time_limit(300s)
  tab = open_kitchen()

  // This puts a loaf on the shelf.
  tab.click("Bake")
  tab.click("Close")
  for control in controls_of(tab) {
    tab.reload()
    tab.focus(control)
    for key in ["enter", "space", "f"] {
      tab.press(key)
      wait(100ms)
      expect tab.is_focused(control)
    }
  }
}

data Count { made: Int = 0, escaped: Int = 0 }

fn Count.expect_no_fall(edit self, tab: BrowserTab) {
  now = Count { made: number(tab, "Gas made"), escaped: number(tab, "Escaped") }
  expect now.made >= @made and now.escaped >= @escaped
  self = now
}

test "the settings leave the jar as it was, and the speeds only move it on" {
  set_time_limit(180s)
  tab = open_kitchen()
  skip(tab, 3)
  wait(2s)
  made = number(tab, "Gas made")
  for label in ["Cool", "Mild", "Warm", "White", "Wholemeal", "Rye", "Prod", "Stir", "Sound"] {
    tab.click(label)
    wait(100ms)
    expect figure(tab, "Since fed") == "6h 00m" and number(tab, "Gas made") == made
  }

  var count = Count { made, escaped: number(tab, "Escaped") }
  for (label, time) in [("Slow", "6h 09m"), ("Fast", "6h 33m"), ("Race", "7h 33m")] {
    tab.click(label)
    count.expect_no_fall(tab)
    wait(1s)
    count.expect_no_fall(tab)
    expect figure(tab, "Since fed") == time
  }
}

type Input =
  | button(Text)
  | key(Text)
  | point_at(x: F64, y: F64)
  | pointer_down
  | pointer_up
  | finger_down
  | cancel_touch
  | hide

fn give(tab: BrowserTab, input: Input) {
  match input {
    :button(target) => tab.press_in(target, "enter")
    :key(key) => tab.press_in(css(".jar"), key)
    :point_at(x, y) => point_at(tab, x, y)
    :pointer_down => tab.pointer_down()
    :pointer_up => tab.pointer_up()
    :finger_down => tab.finger_down(css(".jar"), middle(tab), 500.0)
    :cancel_touch => tab.cancel_touch()
    :hide => {
      tab.hide()
      tab.show()
    }
  }
}

fn inputs_of(tab: BrowserTab) -> List<Input> {
  var inputs = controls_of(tab).map(control => Input.button(control))

  // Bake or the shelf has left a loaf open.
  inputs.push(:button("Close"))
  for command in commands { inputs.push(:key(command.keys)) }
  for key in ["left", "right", "up", "down", "space"] { inputs.push(:key(key)) }

  // These press the jar, and then the counter.
  inputs.extend([:point_at(0.0, -150.0), :pointer_down, :point_at(60.0, -100.0), :pointer_up])
  inputs.extend([:point_at(-220.0, 10.0), :pointer_down, :pointer_up])
  inputs.extend([:finger_down, :cancel_touch, :hide])
  inputs
}

test "no control, key or gesture lowers the gas made or escaped, before, in or after a pour" {
  set_time_limit(600s)
  tab = open_kitchen(has_touch: true)
  var count = Count {}
  for (is_pouring, flour) in [(false, "White"), (true, "Wholemeal"), (false, "Rye")] {
    // This puts the count well ahead of a new jar's, and of the one that was last thrown away.
    skip(tab, 2)
    count.expect_no_fall(tab)
    for input in inputs_of(tab) {
      if is_pouring { tab.press("f") } else { finish_pouring(tab) }
      count.expect_no_fall(tab)
      give(tab, input)
      wait(50ms)
      count.expect_no_fall(tab)
    }

    finish_pouring(tab)
    tab.click(flour)
    tab.click("Feed")
    finish_pouring(tab)
    count.expect_no_fall(tab)
  }
}

fn has_no_pockets(tab: BrowserTab) -> Bool {
  number(tab, "Trapped") == 0 and number(tab, "Pockets") == 0
}

// Presses Feed, and expects all that was trapped to escape at once, with the dissolved gas that
// goes.
fn feed_and_count(tab: BrowserTab) {
  (made, escaped) = (number(tab, "Gas made"), number(tab, "Escaped"))
  (dissolved, trapped) = (number(tab, "Dissolved"), number(tab, "Trapped"))
  tab.click("Feed")
  expect has_no_pockets(tab) and number(tab, "Gas made") == made
  expect number(tab, "Escaped") == escaped + trapped + dissolved - number(tab, "Dissolved")
}

test "a feed knocks out every pocket, and the flat paste can be bounced on and fed again" {
  set_time_limit(180s)
  tab = open_kitchen()
  tab.click("Pause")
  expect 3400 <= number(tab, "Trapped") <= 3500 and 2100 <= number(tab, "Dissolved") <= 2160
  feed_and_count(tab)
  expect 620 <= number(tab, "Dissolved") <= 640
  wait(8.4s)
  expect has_no_pockets(tab) and ticked_off(tab) == []
  click_at(tab, 0.0, -150.0)
  wait(3s)
  expect ticked_off(tab) == ["Bounce a finger off a young batch"]
  feed_and_count(tab)
}

// Of 100 places across the bottom of the jar, how many are as dark as a pocket.
fn hollows_shown(tab: BrowserTab) -> Int {
  List
    .filled_by(100, i => Point(F64(i % 25) * 8.0 - 96.0, F64(i / 25) * -10.0 - 25.0))
    .count(at => color_at(tab, at.x, at.y).b < 150)
}

test "a ripe batch's pockets are drawn shrinking away, and it wakes up at the rubber band" {
  set_time_limit(300s)
  tab = open_kitchen()
  skip(tab, 7)
  before = hollows_shown(tab)
  feed_and_count(tab)
  wait(700ms)
  halfway = hollows_shown(tab)
  wait(7.7s)
  expect before > halfway > before / 4 and hollows_shown(tab) < before / 10
  expect tab.is_visible("Waking up") and figure(tab, "Height") == "1.0×" and has_no_pockets(tab)
  for x in [-80.0, 0.0, 60.0] {
    expect shows_paste(tab, x, -177.0 + 25.0) and not shows_paste(tab, x, -177.0 - 25.0)
  }
}

test "F knocks back a batch that has spilled, and a second F changes no figure" {
  set_time_limit(300s)
  tab = open_kitchen()
  skip(tab, 11)
  expect [-166.0, 166.0].any(x => shows_paste(tab, x, -300.0))
  tab.press("f")
  expect has_no_pockets(tab)
  wait(1s)
  expect not [-166.0, 166.0].any(x => shows_paste(tab, x, -300.0))
  figures = all_figures(tab)
  tab.press("f")
  expect all_figures(tab) == figures
  wait(7.4s)
  expect figure(tab, "Height") == "1.0×" and has_no_pockets(tab)
}

test "a spoon that's held through a feed earns nothing" {
  set_time_limit(300s)
  tab = open_kitchen()
  skip(tab, 7)
  tab.click("Stir")
  point_at(tab, 0.0, -170.0)
  tab.pointer_down()
  wait(2s)
  done = ticked_off(tab)
  tab.press("f")
  wait(4s)
  let_go(tab)
  wait(2s)
  expect has_no_pockets(tab) and ticked_off(tab) == done
}

fn expect_a_clean_pour(tab: BrowserTab) {
  finish_pouring(tab)
  wait(5s)
  expect figure(tab, "Height") == "1.0×" and mischief_count(tab) == "0 of 8"
}

test "reaching across the jar to feed or bake doesn't spill the pour" {
  set_time_limit(300s)
  (way, delay) = each(("Feed", 1s), ("f", 500ms), ("Bake", 1s))
  tab = open_kitchen()
  tab.click("Pause")
  point_at(tab, 0.0, -186.0)
  wait(delay)
  if way == "f" { tab.press(way) } else { tab.click(way) }
  expect_a_clean_pour(tab)
}

test "a click during a pour spills nothing and earns nothing, and a later one still bounces" {
  set_time_limit(300s)
  tab = open_kitchen()
  tab.click("Pause")
  tab.click("Feed")
  wait(each(500ms, 1.5s))
  click_at(tab, 0.0, -186.0)
  expect_a_clean_pour(tab)
  click_at(tab, 0.0, -150.0)
  wait(3s)
  expect ticked_off(tab) == ["Bounce a finger off a young batch"]
}

test "drumming below the rim isn't ticked off as letting it rise, but rising afterward is" {
  set_time_limit(300s)
  tab = open_kitchen()
  skip(tab, 3)
  for _ in 0..40 {
    tab.press("t")
    wait(250ms)
  }

  wait(2s)
  expect not ticked_off(tab).any(deed => deed.starts_with("Let it"))
  skip(tab, 3)
  expect ticked_off(tab).has("Let it lift its lid")
}
