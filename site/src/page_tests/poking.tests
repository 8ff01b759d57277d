// Prodding, stirring and thumping, with the pointer, by touch and from the keyboard.
import test_tabs { BrowserTab, css, wait }
import ./helpers {
  all_figures, click_at, is_all_counted, middle, number, open_kitchen, shows_paste, skip,
}

with test_tabs

test "an old batch caves in at a click, and its gas is counted as escaped" {
  set_time_limit(5m)
  tab = open_kitchen()
  tab.click("Warm")
  skip(tab, 7)
  wait(1s)
  expect tab.is_visible("Old and fragile")
  (trapped, escaped) = (number(tab, "Trapped"), number(tab, "Escaped"))
  click_at(tab, 0.0, -200.0)
  wait(3s)
  lost = trapped - number(tab, "Trapped")
  expect lost > trapped / 5 and number(tab, "Escaped") == escaped + lost and is_all_counted(tab)
}

test "a thump on the counter joins pockets, with the sound on or off" {
  set_time_limit(5m)
  tab = open_kitchen()
  is_muted = each(false, true)
  if is_muted { tab.click("Sound") }
  expect tab.attribute("Sound", "aria-pressed") == "{not is_muted}"
  skip(tab, 3)
  before = number(tab, "Pockets")
  click_at(tab, -220.0, 10.0)
  wait(500ms)
  expect number(tab, "Pockets") < before - 10 and is_all_counted(tab)
}

test "the front of the counter can be thumped, beside the buttons" {
  set_time_limit(5m)
  tab = open_kitchen()
  skip(tab, 3)
  before = number(tab, "Pockets")
  click_at(tab, -240.0, 70.0)
  wait(500ms)
  expect number(tab, "Pockets") < before - 10
}

test "a click on the tiles does nothing, but one on the counter below them is a thump" {
  set_time_limit(5m)
  tab = open_kitchen()
  skip(tab, 3)
  wait(3s)
  (figures, pockets) = (all_figures(tab), number(tab, "Pockets"))
  click_at(tab, -220.0, -177.0)
  wait(2s)
  expect all_figures(tab) == figures
  click_at(tab, -220.0, 10.0)
  wait(2s)
  expect number(tab, "Pockets") < pockets
}

// The spoon's handle crosses this point only while the spoon is in the middle of the jar.
fn shows_spoon(tab: BrowserTab) -> Bool { shows_paste(tab, 0.0, -430.0) }

test "the keyboard stirs the gas out" {
  set_time_limit(5m)
  tab = open_kitchen()
  skip(tab, 2)
  trapped = number(tab, "Trapped")
  tab.press("s")
  expect tab.is_visible("Drag round the jar to stir it")
  tab.focus(css(".jar"))
  tab.key_down("space")
  for key in ["left", "right", "left", "right"] {
    for _ in 0..8 { tab.press(key) }
    wait(700ms)
  }

  expect number(tab, "Trapped") < trapped * 9 / 10 and is_all_counted(tab)
}

test "the hand lets go if the focus leaves while Space is held" {
  set_time_limit(5m)
  tab = open_kitchen()
  tab.click("Stir")
  tab.focus(css(".jar"))
  tab.key_down("space")
  wait(1s)
  expect shows_spoon(tab)
  tab.focus("Prod")
  wait(3s)
  expect not shows_spoon(tab)
}

test "a second finger doesn't take over the hand, and a canceled touch lets it go" {
  set_time_limit(5m)
  tab = open_kitchen(has_touch: true)
  tab.click("Stir")
  tab.finger_down(css(".jar"), middle(tab), 500.0)
  tab.finger_down(css(".jar"), middle(tab) + 100.0, 500.0, finger: 2)
  tab.finger_up(finger: 2)
  wait(4s)
  expect shows_spoon(tab)
  tab.cancel_touch()
  wait(3s)
  expect not shows_spoon(tab)
}
