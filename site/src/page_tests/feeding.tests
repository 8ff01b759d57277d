// Feeding, and the pour that follows.
import test_tabs { BrowserTab, wait }
import ../point { Point }
import ./helpers {
  all_figures, click_at, color_at, condition, figure, finish_pouring, has_no_pockets,
  is_all_counted, minutes_since_fed, mischief_count, number, open_kitchen, point_at, shows_paste,
  skip, ticked_off,
}

with test_tabs

test "the chosen flour goes in at the next feed, which can't be doubled" {
  set_time_limit(5m)
  tab = open_kitchen()
  tab.click("Pause")
  tab.click("Rye")
  expect figure(tab, "Gluten") == "96%"
  made = figure(tab, "Gas made")
  tab.click("Feed")
  expect tab.is_disabled("Feed") and tab.is_visible("Being fed")
  wait(4s)
  expect tab.is_enabled("Feed") and figure(tab, "Since fed") == "0h 00m"
  expect figure(tab, "Gluten") == "65%"
  expect figure(tab, "Gas made") == made and is_all_counted(tab)
}

test "no hours pass during a pour, even at a race, and they start again as it ends" {
  set_time_limit(5m)
  tab = open_kitchen()
  tab.click("Race")
  tab.click("Feed")
  made = figure(tab, "Gas made")
  wait(3s)
  expect condition(tab)[0] == "Being fed" and figure(tab, "Height") == "–"
  expect figure(tab, "Since fed") == "0h 00m" and figure(tab, "Gas made") == made
  finish_pouring(tab)
  wait(1s)
  expect 55 <= minutes_since_fed(tab) <= 65
}

test "Feed keeps the focus through its pour, and does nothing until that's over" {
  set_time_limit(5m)
  tab = open_kitchen()
  tab.focus("Thump")
  tab.press("tab")
  tab.press("enter")
  wait(1s)
  expect tab.is_visible("Being fed") and tab.is_focused("Feed") and tab.is_disabled("Feed")
  expect tab.attribute("Feed", "aria-disabled") == "true"
  tab.press("enter")

  // A pour takes 3.4 seconds, so a second one would still be going.
  wait(2.6s)
  expect not tab.is_visible("Being fed") and tab.is_focused("Feed") and tab.is_enabled("Feed")
  tab.press("enter")
  expect tab.is_visible("Being fed")
}

// Presses Feed, and expects all that was trapped to escape at once, with the dissolved gas that
// goes.
fn feed_and_count(tab: BrowserTab) {
  (made, escaped) = (number(tab, "Gas made"), number(tab, "Escaped"))
  (dissolved, trapped) = (number(tab, "Dissolved"), number(tab, "Trapped"))
  tab.click("Feed")
  expect has_no_pockets(tab) and number(tab, "Gas made") == made
  expect number(tab, "Escaped") == escaped + trapped + dissolved - number(tab, "Dissolved")
}

test "a feed knocks out every pocket, and the flat paste can be bounced on and fed again" {
  set_time_limit(5m)
  tab = open_kitchen()
  tab.click("Pause")
  expect 3400 <= number(tab, "Trapped") <= 3500 and 2100 <= number(tab, "Dissolved") <= 2160
  feed_and_count(tab)
  expect 620 <= number(tab, "Dissolved") <= 640
  wait(8.4s)
  expect has_no_pockets(tab) and ticked_off(tab) == []
  click_at(tab, 0.0, -150.0)
  wait(3s)
  expect ticked_off(tab) == ["Bounce a finger off a young batch"]
  feed_and_count(tab)
}

// Of 100 places across the bottom of the jar, how many are as dark as a pocket.
fn hollows_shown(tab: BrowserTab) -> Int {
  List
    .filled_by(100, i => Point(F64(i % 25) * 8.0 - 96.0, F64(i / 25) * -10.0 - 25.0))
    .count(at => color_at(tab, at.x, at.y).b < 150)
}

test "a ripe batch's pockets are drawn shrinking away, and it wakes up at the rubber band" {
  set_time_limit(5m)
  tab = open_kitchen()
  skip(tab, 7)
  before = hollows_shown(tab)
  feed_and_count(tab)
  wait(700ms)
  halfway = hollows_shown(tab)
  wait(7.7s)
  expect before > halfway > before / 4 and hollows_shown(tab) < before / 10
  expect tab.is_visible("Waking up") and figure(tab, "Height") == "1.0×" and has_no_pockets(tab)
  for x in [-80.0, 0.0, 60.0] {
    expect shows_paste(tab, x, -177.0 + 25.0) and not shows_paste(tab, x, -177.0 - 25.0)
  }
}

test "F knocks back a batch that has spilled, and a second F changes no figure" {
  set_time_limit(5m)
  tab = open_kitchen()
  skip(tab, 11)
  expect [-166.0, 166.0].any(x => shows_paste(tab, x, -300.0))
  tab.press("f")
  expect has_no_pockets(tab)
  wait(1s)
  expect not [-166.0, 166.0].any(x => shows_paste(tab, x, -300.0))
  figures = all_figures(tab)
  tab.press("f")
  expect all_figures(tab) == figures
  wait(7.4s)
  expect figure(tab, "Height") == "1.0×" and has_no_pockets(tab)
}

fn expect_a_clean_pour(tab: BrowserTab) {
  finish_pouring(tab)
  wait(5s)
  expect figure(tab, "Height") == "1.0×" and mischief_count(tab) == "0 of 8"
}

test "reaching across the jar to feed or bake doesn't spill the pour" {
  set_time_limit(5m)
  (way, delay) = each(("Feed", 1s), ("f", 500ms), ("Bake", 1s))
  tab = open_kitchen()
  tab.click("Pause")
  point_at(tab, 0.0, -186.0)
  wait(delay)
  if way == "f" { tab.press(way) } else { tab.click(way) }
  expect_a_clean_pour(tab)
}

test "a click during a pour spills nothing and earns nothing, and a later one still bounces" {
  set_time_limit(5m)
  tab = open_kitchen()
  tab.click("Pause")
  tab.click("Feed")
  wait(each(500ms, 1.5s))
  click_at(tab, 0.0, -186.0)
  expect_a_clean_pour(tab)
  click_at(tab, 0.0, -150.0)
  wait(3s)
  expect ticked_off(tab) == ["Bounce a finger off a young batch"]
}
