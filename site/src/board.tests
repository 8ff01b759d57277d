import json
import test_tabs { BrowserTab, TestColor, css, open_tab, wait }
import ./culture { Flour }
import ./point { Point }
import ./shelf { Shelf }
import ./slice
import ./page_tests/helpers { announced, click_at, condition, figure, finish_pouring, is_all_counted, is_loaf_open, loaf_words, mischief_count, number, open_kitchen, shelved, skip, ticked_off }

with test_tabs

test "a bake at once is a brick of the old flour, and neither B nor F works during its pour" {
  set_time_limit(180s)
  tab = open_kitchen()
  for label in ["Pause", "Rye", "Bake"] { tab.click(label) }
  shown = loaf_words(tab)
  expect shown[..4] == ["Brick", "Hardly any gas went in.", "White", "3h 00m"]
  expect tab.texts(css(".board dt")) == ["Flour", "Time since fed", "Gas", "Holes", "Largest hole"]
  expect announced(tab) == ["Brick. Hardly any gas went in."]
  expect 2200 <= number(tab, "Gas") <= 2600 and 95 <= number(tab, "Holes") <= 120
  expect figure(tab, "Gluten") == "65%"

  wait(1s)
  expect tab.is_disabled("Feed") and tab.is_disabled("Bake") and tab.is_focused("Bake")
  escaped = number(tab, "Escaped")
  tab.click("White")
  for key in ["b", "f"] { tab.press(key) }
  tab.press_in("Bake", "enter")
  wait(2.6s)
  expect tab.is_enabled("Feed") and tab.is_enabled("Bake") and tab.is_focused("Bake")
  expect loaf_words(tab) == shown
    and figure(tab, "Gluten") == "65%"
    and number(tab, "Escaped") == escaped
  expect shelved(tab) == ["Loaf 1: Brick, {shown[4]}"]

  tab.press("b")
  expect loaf_words(tab)[..4] == ["Brick", "Hardly any gas went in.", "Rye", "0h 00m"]
}

test "a bake empties every pocket, and only the discard's are in the loaf" {
  set_time_limit(180s)
  tab = open_kitchen()
  (hours, title, advice, least, most) = each(
    (5, "Dense loaf", "It needed more gas.", 5600, 6600),
    (7, "Good loaf", "A prize takes a ripe batch and 12,000 units.", 9900, 11_600),
  )

  skip(tab, hours - 3)
  labels = ["Trapped", "Pockets", "Dissolved", "Escaped"]
  (before, made) = (labels.map(label => number(tab, label)), number(tab, "Gas made"))
  tab.press("b")
  fall = List.filled_by(4, i => before[i] - number(tab, labels[i]))
  expect loaf_words(tab)[..4] == [title, advice, "White", "{hours}h 00m"]
  expect fall[..2] == before[..2]
  expect least <= number(tab, "Gas") <= most < fall[0] and number(tab, "Holes") < fall[1]
  expect -fall[3] == fall[0] + fall[2] and number(tab, "Gas made") == made and is_all_counted(tab)
}

test "no hours pass while a loaf is open, and Escape leaves the focus on Bake" {
  set_time_limit(180s)
  tab = open_kitchen()
  tab.click("Race")
  tab.focus("Feed")
  tab.press("tab")
  tab.press("enter")
  wait(6s)
  expect is_loaf_open(tab)
    and not tab.is_visible("Being fed")
    and figure(tab, "Since fed") == "0h 00m"
  tab.press("escape")
  expect not is_loaf_open(tab) and announced(tab) == [] and tab.is_focused("Bake")
  wait(1s)
  expect figure(tab, "Since fed") == "1h 00m"
}

test "however a loaf is put away, the keyboard keeps its place" {
  set_time_limit(180s)
  tab = open_kitchen(has_touch: true)
  tab.click("Bake")
  tab.press("tab")
  expect tab.is_focused("Close")
  tab.press("enter")
  expect not is_loaf_open(tab) and tab.is_focused("Bake")

  for (place, way) in [("Pause", "click"), ("Thump", "tap"), ("Rye", "space"), ("Stir", "escape")] {
    finish_pouring(tab)
    tab.press_in(place, "b")
    expect is_loaf_open(tab) and tab.is_focused(place)
    match way {
      "click" => {
        tab.click(css(".board h2"))
        tab.click("Close")
      }
      "tap" => tab.tap("Close")
      else => tab.press_in("Close", way)
    }

    expect not is_loaf_open(tab) and tab.is_focused(place)
  }
}

test "in a wide window, the jar can be prodded beside an open loaf" {
  set_time_limit(180s)
  tab = open_kitchen()
  tab.resize(1280, 700)
  tab.click("Bake")
  wait(4s)
  click_at(tab, 0.0, -150.0)
  wait(3s)
  expect is_loaf_open(tab) and ticked_off(tab).has("Bounce a finger off a young batch")
}

test "at ten hours the advice is to bake, and that earns a prize" {
  set_time_limit(180s)
  tab = open_kitchen()
  skip(tab, 7)
  expect condition(tab) == ["Lifting its lid", "It’s ripe, and has run out of jar. Bake it now."]
  expect not ticked_off(tab).has("Bake a prize loaf")
  tab.click("Bake")
  expect loaf_words(tab)[..4] == ["Prize loaf", "Ripe, and full of gas.", "White", "10h 00m"]
  expect 12_900 <= number(tab, "Gas") <= 16_400
  expect ticked_off(tab) == ["Let it lift its lid", "Bake a prize loaf"]
  expect mischief_count(tab) == "2 of 8"
}

// The color of a loaf's picture at a point of its slice, if the picture fills its canvas's width.
fn color_in(tab: BrowserTab, point: Point, canvas: Str = ".board canvas") -> TestColor {
  box = tab.bounding_box(css(canvas))
  at = bread.origin + point
  tab.color_at(css(canvas), at.x * box.width / bread.width, at.y * box.height / bread.height)
}

fn picture(tab: BrowserTab, canvas: Str = ".board canvas") -> List<TestColor> {
  List.filled_by(60, i => {
    color_in(tab, Point(F64(i % 10) * 36.0 - 160.0, F64(i / 10) * -40.0 - 10.0), canvas: canvas)
  })
}

test "the best outlasts five bricks and a reload, and opens as it was without earning a deed" {
  set_time_limit(300s)
  tab = open_kitchen()
  skip(tab, 7)
  tab.click("Bake")
  (shown, seen, small) = (loaf_words(tab), picture(tab), picture(tab, canvas: ".recent canvas"))
  var expected: List<Text> = ["Best: Prize loaf, {shown[4]}"]
  for place in reverse 1..=5 {
    finish_pouring(tab)
    tab.click("Bake")
    expected.insert(0, "Loaf {place}: Brick, {loaf_words(tab)[4]}")
  }

  expect shelved(tab) == expected and picture(tab) != seen
  expect picture(tab, canvas: ".recent:first-child canvas") != small
  tab.reload()
  expect shelved(tab) == expected and not is_loaf_open(tab) and figure(tab, "Since fed") == "3h 00m"
  expect picture(tab, canvas: ".best canvas") == small
  tab.click(css(".best"))
  wait(1s)
  expect loaf_words(tab) == shown and picture(tab) == seen and figure(tab, "Since fed") == "3h 00m"
  expect announced(tab) == ["Prize loaf. Ripe, and full of gas."]
  expect mischief_count(tab) == "0 of 8"
}

fn stock(tab: BrowserTab, loaves: [Loaf]) {
  var stocked = Shelf()
  for loaf in loaves { stocked.add(loaf) }
  tab.store(:local, "shelf", json.encode(stocked))
}

const mouse_hole_advice = "Its pockets ran together. Age does that, and so does bothering."

test "a saved mouse hole blames nobody, and its advice can be read whole on a small phone" {
  set_time_limit(180s)
  tab = open_kitchen()
  tab.resize(320, each(480, 568, 700))
  saved = `{"recent":[{"flour":"wholemeal","age":"ripe","hours":6.9,"holes":[9000,4000]}]}`
  tab.store(:local, "shelf", saved)
  tab.reload()
  tab.click(css(".recent"))
  wait(1s)
  expect loaf_words(tab)[..2] == ["Mouse hole", mouse_hole_advice]
  expect announced(tab) == ["Mouse hole. {mouse_hole_advice}"]
  (board, advice) = (tab.bounding_box(css(".board")), tab.bounding_box(css(".board p")))
  expect not tab.overflows_horizontally(css(".board, .board p"))
  expect 0.0 <= board.y <= advice.y and advice.y + advice.height <= board.y + board.height
}

test "a loaf's figures and holes are shown as they were saved, in its own flour's color" {
  set_time_limit(180s)
  tab = open_kitchen()
  loaves = Flour.all.map(flour => Loaf(flour, :lively, 6.5, [900, 4000, 1, 2100, 1200]))
  stock(tab, loaves)
  var brightness = 256
  for i, loaf in loaves {
    tab.click(css(".recent:nth-child({3 - i})"))
    expect loaf_words(tab)[..2] == ["Mouse hole", mouse_hole_advice]
    expect loaf_words(tab)[2..] == [loaf.flour.label, "6h 30m", "8,201 units", "5", "4,000 units"]

    // No hole comes this near the crust.
    crumb = color_in(tab, Point(0.0, -2.0)).g
    expect crumb < brightness - 15
    brightness = crumb
    for hole in slice.of(loaf).holes[..4] {
      (one, other) = (hole[0], hole[hole.size / 2])
      expect color_in(tab, (one + other) / 2.0).g < crumb - 20
    }
  }

  expect mischief_count(tab) == "0 of 8"
}

test "on a phone, a tap on the shelf shows its loaf, Close comes back, and no gas moves" {
  set_time_limit(180s)
  tab = open_kitchen(has_touch: true)
  tab.resize(320, 568)
  stock(tab, List.filled(5, Loaf(:rye, :ripe, 8.0, List.filled(30, 500))))
  tab.tap("Pause")
  count = tab.texts(css(".gas :is(span, dd)"))
  expect not tab.overflows_horizontally(css("html, .loaves"))
  tab.tap(css(".best"))
  wait(1s)
  board = tab.bounding_box(css(".board"))
  expect board.y >= 0.0 and board.y + board.height <= 568.0
  expect tab.texts(css(".gas :is(span, dd)")) == count
  tab.tap("Close")
  wait(1s)
  expect tab.is_focused(css(".best")) and 0.0 <= tab.bounding_box(css(".best")).y <= 524.0
  expect not is_loaf_open(tab) and tab.texts(css(".gas :is(span, dd)")) == count
}

test "a shelf that can't be read starts empty, and is saved again at the next bake" {
  set_time_limit(180s)
  tab = open_kitchen()
  damaged = `{"recent":[{"flour":"rye","age":"ripe","hours":1,"holes":[-5]}]}`
  tab.store(:local, "shelf", each("not a shelf", damaged))
  tab.reload()
  expect shelved(tab) == [] and tab.is_visible("Nothing baked yet.")
  tab.click("Bake")
  gas = loaf_words(tab)[4]
  tab.reload()
  expect shelved(tab) == ["Loaf 1: Brick, {gas}"]
}

test "baking still works if the shelf can't be saved" {
  set_time_limit(180s)
  tab = open_kitchen()
  tab.set_storage_full(true)
  for count in 1..=2 {
    finish_pouring(tab)
    tab.click("Bake")
    expect loaf_words(tab)[0] == "Brick" and shelved(tab).size == count
  }

  expect tab.is_visible("This browser wouldn’t save the shelf.")
}

test "two tabs fill one shelf, and neither changes the other's open loaf" {
  set_time_limit(180s)
  (first, second) = (open_kitchen(), open_tab("/"))
  first.click("Bake")
  shown = loaf_words(first)
  second.click("Bake")
  wait(100ms)
  expect shelved(first) == ["Loaf 1: Brick, {loaf_words(second)[4]}", "Loaf 2: Brick, {shown[4]}"]
  expect shelved(second) == shelved(first) and loaf_words(first) == shown
}
