// The letter keys, and keys that are held down.
import test_tabs { BrowserTab, css, wait }
import ./helpers {
  all_figures, finish_pouring, loaf_words, mischief_count, number, open_kitchen, shelved, skip,
}

with test_tabs

test "each letter does what the keyboard's list says" {
  set_time_limit(5m)
  tab = open_kitchen()
  skip(tab, 3)
  tab.click("Stir")
  tab.press("p")
  expect tab.is_visible("Press on the jar to prod it")
  before = number(tab, "Pockets")
  tab.press("t")
  wait(500ms)
  expect number(tab, "Pockets") < before - 10 and not tab.is_visible("Being fed")
  tab.press("f")
  expect tab.is_visible("Being fed")
}

fn hold(tab: BrowserTab, key: Str, seconds: Int) {
  tab.key_down(key)
  for _ in 0..seconds * 4 {
    wait(250ms)
    tab.key_repeat(key)
  }

  tab.key_up(key)
}

test "holding B bakes one loaf, or none if it's pressed during a pour" {
  set_time_limit(5m)
  tab = open_kitchen()
  skip(tab, 2)
  tab.click("Bake")
  dense = loaf_words(tab)[4]
  finish_pouring(tab)
  hold(tab, "b", 16)
  expect shelved(tab) == ["Loaf 1: Brick, 0 units", "Loaf 2: Dense loaf, {dense}"]
  tab.press("b")
  expect shelved(tab).size == 3
  wait(1s)
  hold(tab, "b", 8)
  expect shelved(tab).size == 3
}

test "holding F feeds once" {
  set_time_limit(5m)
  tab = open_kitchen()
  tab.click("Pause")
  hold(tab, "f", 8)
  expect 620 <= number(tab, "Dissolved") <= 640
}

// The feeds and bakes since the first screen, at Pause. Each leaves 250 parts in 850 dissolved.
fn feeds_since(tab: BrowserTab, dissolved: Int) -> Int {
  var left = dissolved, feeds = 0
  while left > number(tab, "Dissolved") {
    left -= left * 600 / 850
    feeds += 1
  }

  feeds
}

test "any key that feeds or bakes does so once for a press, and never for one begun in a pour" {
  set_time_limit(5m)
  (focus, key, loaves) = each(
    ("Thump", "f", 0),
    ("Thump", "b", 1),
    ("Feed", "enter", 0),
    ("Feed", "space", 0),
    ("Bake", "enter", 1),
    ("Bake", "space", 1),
  )

  tab = open_kitchen()
  tab.click("Pause")
  dissolved = number(tab, "Dissolved")
  tab.focus(focus)
  hold(tab, key, 4)
  expect (feeds_since(tab, dissolved), shelved(tab).size) == (1, loaves)

  // Space presses a button as it's let go, so that pour has only just begun.
  if key != "space" { tab.press("f") }
  feeds = feeds_since(tab, dissolved)
  expect tab.is_visible("Being fed")
  hold(tab, key, 4)
  expect (feeds_since(tab, dissolved), shelved(tab).size) == (feeds, loaves)
  tab.press(key)
  expect (feeds_since(tab, dissolved), shelved(tab).size) == (feeds + 1, 2 * loaves)
}

test "a held T still drums" {
  set_time_limit(5m)
  tab = open_kitchen()
  skip(tab, 3)
  tab.key_down("t")
  wait(2s)
  before = number(tab, "Pockets")
  for _ in 0..4 {
    tab.key_repeat("t")
    wait(400ms)
  }

  expect number(tab, "Pockets") < before - 5
}

test "a right click, Ctrl+F and Ctrl+B do nothing, and nor does Escape with no loaf open" {
  set_time_limit(5m)
  way = each("right click", "ctrl+f", "ctrl+b")
  tab = open_kitchen()
  tab.click("Pause")
  figures = all_figures(tab)
  if way == "right click" { tab.right_click(css(".jar")) } else { tab.press(way) }
  wait(4s)
  expect all_figures(tab) == figures and mischief_count(tab) == "0 of 8"
  tab.press_in("Rye", "escape")
  expect tab.is_focused("Rye")
}
