// The shelf, and how its loaves are saved and opened again.
import json
import test_tabs { BrowserTab, TestColor, css, open_tab, wait }
import ../culture { Flour }
import ../loaf { Loaf }
import ../picture/bread
import ../point { Point }
import ../shelf { Shelf }
import ../slice
import ./helpers {
  announced, figure, finish_pouring, is_loaf_open, loaf_words, mischief_count, open_kitchen,
  shelved, skip,
}

with test_tabs

// The color of a loaf's picture at a point of its slice, if the picture fills its canvas's width.
fn color_in(tab: BrowserTab, point: Point, canvas: Str = ".board canvas") -> TestColor {
  box = tab.bounding_box(css(canvas))
  at = bread.origin + point
  tab.color_at(css(canvas), at.x * box.width / bread.width, at.y * box.height / bread.height)
}

fn picture(tab: BrowserTab, canvas: Str = ".board canvas") -> List<TestColor> {
  List.filled_by(60, i => {
    color_in(tab, Point(F64(i % 10) * 36.0 - 160.0, F64(i / 10) * -40.0 - 10.0), canvas: canvas)
  })
}

test "the best outlasts five bricks and a reload, and opens as it was without earning a deed" {
  set_time_limit(5m)
  tab = open_kitchen()
  skip(tab, 7)
  tab.click("Bake")
  (shown, seen, small) = (loaf_words(tab), picture(tab), picture(tab, canvas: ".recent canvas"))
  var expected: List<Text> = ["Best: Prize loaf, {shown[4]}"]
  for place in reverse 1..=5 {
    finish_pouring(tab)
    tab.click("Bake")
    expected.insert(0, "Loaf {place}: Brick, {loaf_words(tab)[4]}")
  }

  expect shelved(tab) == expected and picture(tab) != seen
  expect picture(tab, canvas: ".recent:first-child canvas") != small
  tab.reload()
  expect shelved(tab) == expected and not is_loaf_open(tab) and figure(tab, "Since fed") == "3h 00m"
  expect picture(tab, canvas: ".best canvas") == small
  tab.click(css(".best"))
  wait(1s)
  expect loaf_words(tab) == shown and picture(tab) == seen and figure(tab, "Since fed") == "3h 00m"
  expect announced(tab) == ["Prize loaf. Ripe, and full of gas."]
  expect mischief_count(tab) == "0 of 8"
}

fn stock(tab: BrowserTab, loaves: [Loaf]) {
  var stocked = Shelf()
  for loaf in loaves { stocked.add(loaf) }
  tab.store(:local, "shelf", json.encode(stocked))
}

const mouse_hole_advice = "Its pockets ran together. Age does that, and so does bothering."

test "a saved mouse hole blames nobody, and its advice can be read whole on a small phone" {
  set_time_limit(5m)
  tab = open_kitchen()
  tab.resize(320, each(480, 568, 700))
  saved = `{"recent":[{"flour":"wholemeal","age":"ripe","hours":6.9,"holes":[9000,4000]}]}`
  tab.store(:local, "shelf", saved)
  tab.reload()
  tab.click(css(".recent"))
  wait(1s)
  expect loaf_words(tab)[..2] == ["Mouse hole", mouse_hole_advice]
  expect announced(tab) == ["Mouse hole. {mouse_hole_advice}"]
  (board, advice) = (tab.bounding_box(css(".board")), tab.bounding_box(css(".board p")))
  expect not tab.overflows_horizontally(css(".board, .board p"))
  expect 0.0 <= board.y <= advice.y and advice.y + advice.height <= board.y + board.height
}

test "a loaf's figures and holes are shown as they were saved, in its own flour's color" {
  set_time_limit(5m)
  tab = open_kitchen()
  loaves = Flour.all.map(flour => Loaf(flour, :lively, 6.5, [900, 4000, 1, 2100, 1200]))
  stock(tab, loaves)
  var brightness = 256
  for i, loaf in loaves {
    tab.click(css(".recent:nth-child({3 - i})"))
    expect loaf_words(tab)[..2] == ["Mouse hole", mouse_hole_advice]
    expect loaf_words(tab)[2..] == [loaf.flour.label, "6h 30m", "8,201 units", "5", "4,000 units"]

    // No hole comes this near the crust.
    crumb = color_in(tab, Point(0.0, -2.0)).g
    expect crumb < brightness - 15
    brightness = crumb
    for hole in slice.of(loaf).holes[..4] {
      (one, other) = (hole[0], hole[hole.size / 2])
      expect color_in(tab, (one + other) / 2.0).g < crumb - 20
    }
  }

  expect mischief_count(tab) == "0 of 8"
}

test "on a phone, a tap on the shelf shows its loaf, Close comes back, and no gas moves" {
  set_time_limit(5m)
  tab = open_kitchen(has_touch: true)
  tab.resize(320, 568)
  stock(tab, List.filled(5, Loaf(:rye, :ripe, 8.0, List.filled(30, 500))))
  tab.tap("Pause")
  count = tab.texts(css(".gas :is(span, dd)"))
  expect not tab.overflows_horizontally(css("html, .loaves"))
  tab.tap(css(".best"))
  wait(1s)
  board = tab.bounding_box(css(".board"))
  expect board.y >= 0.0 and board.y + board.height <= 568.0
  expect tab.texts(css(".gas :is(span, dd)")) == count
  tab.tap("Close")
  wait(1s)
  expect tab.is_focused(css(".best")) and 0.0 <= tab.bounding_box(css(".best")).y <= 524.0
  expect not is_loaf_open(tab) and tab.texts(css(".gas :is(span, dd)")) == count
}

test "a shelf that can't be read starts empty, and is saved again at the next bake" {
  set_time_limit(5m)
  tab = open_kitchen()
  damaged = `{"recent":[{"flour":"rye","age":"ripe","hours":1,"holes":[-5]}]}`
  tab.store(:local, "shelf", each("not a shelf", damaged))
  tab.reload()
  expect shelved(tab) == [] and tab.is_visible("Nothing baked yet.")
  tab.click("Bake")
  gas = loaf_words(tab)[4]
  tab.reload()
  expect shelved(tab) == ["Loaf 1: Brick, {gas}"]
}

const unsaved_warning = "This browser wouldn’t save the shelf."

test "baking still works if the shelf can't be saved" {
  set_time_limit(5m)
  tab = open_kitchen()
  tab.set_storage_full(true)
  for count in 1..=2 {
    finish_pouring(tab)
    tab.click("Bake")
    expect loaf_words(tab)[0] == "Brick" and shelved(tab).size == count
  }

  expect tab.is_visible(unsaved_warning)
}

test "once there's room again, the next bake saves the loaf that couldn't be saved too" {
  set_time_limit(5m)
  tab = open_kitchen()
  tab.click("Pause")
  tab.set_storage_full(true)
  tab.click("Bake")
  first = loaf_words(tab)[4]
  finish_pouring(tab)
  expect tab.is_visible(unsaved_warning)
  tab.set_storage_full(false)
  tab.click("Bake")
  expect not tab.is_visible(unsaved_warning)
  tab.reload()
  expect shelved(tab) == ["Loaf 1: Brick, 0 units", "Loaf 2: Brick, {first}"]
}

test "two tabs fill one shelf, and neither changes the other's open loaf" {
  set_time_limit(5m)
  (first, second) = (open_kitchen(), open_tab("/"))
  first.click("Bake")
  shown = loaf_words(first)
  second.click("Bake")
  wait(100ms)
  expect shelved(first) == ["Loaf 1: Brick, {loaf_words(second)[4]}", "Loaf 2: Brick, {shown[4]}"]
  expect shelved(second) == shelved(first) and loaf_words(first) == shown
}
