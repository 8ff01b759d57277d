// The words and figures beside the jar.
import test_tabs { css, wait }
import ./helpers {
  condition, figure, is_all_counted, minutes_since_fed, number, open_kitchen, shows_paste, skip,
}

with test_tabs

test "the figures agree with each other, with the bar and with the picture" {
  set_time_limit(5m)
  tab = open_kitchen()
  expect figure(tab, "Since fed") == "3h 00m" and tab.is_visible("Young and springy")
  expect figure(tab, "Gluten") == "96%"
  skip(tab, 2)
  wait(500ms)
  expect figure(tab, "Since fed") == "5h 00m"
  expect is_all_counted(tab) and 200 < number(tab, "Pockets") < 420
  expect number(tab, "Trapped") > number(tab, "Dissolved") > number(tab, "Escaped") > 0

  for label in ["Pockets", "Dissolved", "Trapped", "Escaped"] {
    expect figure(tab, label) == number(tab, label).with_commas()
  }

  counts = ["Dissolved", "Trapped", "Escaped"].map(label => F64(number(tab, label)))
  whole_bar = tab.bounding_box(css(".bar")).width
  for i, part in tab.bounding_boxes(css(".bar span")) {
    expect part.width.is_near(whole_bar * counts[i] / counts.sum(), 1.0)
  }

  height = figure(tab, "Height").replace("×", "").to_float() else panic("not a number")
  level = -14.0 - 163.0 * height
  expect shows_paste(tab, 60.0, level + 35.0) and not shows_paste(tab, 60.0, level - 40.0)
}

test "cool rye is lively but sluggish, until the kitchen is warmed" {
  set_time_limit(5m)
  tab = open_kitchen()
  for label in ["Cool", "Rye", "Feed"] { tab.click(label) }
  wait(3.4s)
  skip(tab, 9)
  expect condition(tab)
    == ["Lively", "It’s sluggish in the cool, and may not reach its lid. Try a warmer kitchen."]
  tab.click("Mild")
  expect condition(tab) == ["Lively", "Its walls are stretching thin. Could you leave it alone?"]
}

test "a hidden tab loses its hours, and doesn't catch up when it's shown again" {
  set_time_limit(5m)
  tab = open_kitchen()
  tab.click("Race")
  wait(1s)
  hidden_at = minutes_since_fed(tab)
  tab.hide()
  wait(10s)
  tab.show()

  // This gives it a frame or two to catch up in.
  wait(100ms)
  shown_at = minutes_since_fed(tab)
  expect hidden_at < shown_at < hidden_at + 30
  for seconds in 1..=2 {
    wait(1s)
    expect minutes_since_fed(tab) == shown_at + 60 * seconds and is_all_counted(tab)
  }
}
