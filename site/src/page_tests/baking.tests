// Baking, and the loaf that it opens.
import test_tabs { css, wait }
import ./helpers {
  announced, click_at, condition, figure, finish_pouring, is_all_counted, is_loaf_open, loaf_words,
  mischief_count, number, open_kitchen, shelved, skip, ticked_off,
}

with test_tabs

test "a bake at once is a brick of the old flour, and neither B nor F works during its pour" {
  set_time_limit(5m)
  tab = open_kitchen()
  for label in ["Pause", "Rye", "Bake"] { tab.click(label) }
  shown = loaf_words(tab)
  expect shown[..4] == ["Brick", "Hardly any gas went in.", "White", "3h 00m"]
  expect tab.texts(css(".board dt")) == ["Flour", "Time since fed", "Gas", "Holes", "Largest hole"]
  expect announced(tab) == ["Brick. Hardly any gas went in."]
  expect 2200 <= number(tab, "Gas") <= 2600 and 95 <= number(tab, "Holes") <= 120
  expect figure(tab, "Gluten") == "65%"

  wait(1s)
  expect tab.is_disabled("Feed") and tab.is_disabled("Bake") and tab.is_focused("Bake")
  escaped = number(tab, "Escaped")
  tab.click("White")
  for key in ["b", "f"] { tab.press(key) }
  tab.press_in("Bake", "enter")
  wait(2.6s)
  expect tab.is_enabled("Feed") and tab.is_enabled("Bake") and tab.is_focused("Bake")
  expect loaf_words(tab) == shown
    and figure(tab, "Gluten") == "65%"
    and number(tab, "Escaped") == escaped
  expect shelved(tab) == ["Loaf 1: Brick, {shown[4]}"]

  tab.press("b")
  expect loaf_words(tab)[..4] == ["Brick", "Hardly any gas went in.", "Rye", "0h 00m"]
}

test "a mouse button that's pressed on Bake in a pour, and let go after it, bakes once" {
  set_time_limit(5m)
  tab = open_kitchen()
  tab.click("Pause")
  tab.press("f")
  wait(1s)
  tab.hover("Bake")
  tab.pointer_down()
  wait(4s)
  expect shelved(tab) == []
  tab.pointer_up()
  expect shelved(tab) == ["Loaf 1: Brick, 0 units"]
  wait(5s)
  expect shelved(tab) == ["Loaf 1: Brick, 0 units"]
}

test "a bake empties every pocket, and only the discard's are in the loaf" {
  set_time_limit(5m)
  tab = open_kitchen()
  (hours, title, advice, least, most) = each(
    (5, "Dense loaf", "It needed more gas.", 5600, 6600),
    (7, "Good loaf", "A prize takes a ripe batch and 12,000 units.", 9900, 11_600),
  )

  skip(tab, hours - 3)
  labels = ["Trapped", "Pockets", "Dissolved", "Escaped"]
  (before, made) = (labels.map(label => number(tab, label)), number(tab, "Gas made"))
  tab.press("b")
  fall = List.filled_by(4, i => before[i] - number(tab, labels[i]))
  expect loaf_words(tab)[..4] == [title, advice, "White", "{hours}h 00m"]
  expect fall[..2] == before[..2]
  expect least <= number(tab, "Gas") <= most < fall[0] and number(tab, "Holes") < fall[1]
  expect -fall[3] == fall[0] + fall[2] and number(tab, "Gas made") == made and is_all_counted(tab)
}

test "no hours pass while a loaf is open, and Escape leaves the focus on Bake" {
  set_time_limit(5m)
  tab = open_kitchen()
  tab.click("Race")
  tab.focus("Feed")
  tab.press("tab")
  tab.press("enter")
  wait(6s)
  expect is_loaf_open(tab)
    and not tab.is_visible("Being fed")
    and figure(tab, "Since fed") == "0h 00m"
  tab.press("escape")
  expect not is_loaf_open(tab) and announced(tab) == [] and tab.is_focused("Bake")
  wait(1s)
  expect figure(tab, "Since fed") == "1h 00m"
}

test "however a loaf is put away, the keyboard keeps its place" {
  set_time_limit(5m)
  tab = open_kitchen(has_touch: true)
  tab.click("Bake")
  tab.press("tab")
  expect tab.is_focused("Close")
  tab.press("enter")
  expect not is_loaf_open(tab) and tab.is_focused("Bake")

  for (place, way) in [("Pause", "click"), ("Thump", "tap"), ("Rye", "space"), ("Stir", "escape")] {
    finish_pouring(tab)
    tab.press_in(place, "b")
    expect is_loaf_open(tab) and tab.is_focused(place)
    match way {
      "click" => {
        tab.click(css(".board h2"))
        tab.click("Close")
      }
      "tap" => tab.tap("Close")
      else => tab.press_in("Close", way)
    }

    expect not is_loaf_open(tab) and tab.is_focused(place)
  }
}

test "in a wide window, the jar can be prodded beside an open loaf" {
  set_time_limit(5m)
  tab = open_kitchen()
  tab.resize(1280, 700)
  tab.click("Bake")
  wait(4s)
  click_at(tab, 0.0, -150.0)
  wait(3s)
  expect is_loaf_open(tab) and ticked_off(tab).has("Bounce a finger off a young batch")
}

test "at ten hours the advice is to bake, and that earns a prize" {
  set_time_limit(5m)
  tab = open_kitchen()
  skip(tab, 7)
  expect condition(tab) == ["Lifting its lid", "It’s ripe, and has run out of jar. Bake it now."]
  expect not ticked_off(tab).has("Bake a prize loaf")
  tab.click("Bake")
  expect loaf_words(tab)[..4] == ["Prize loaf", "Ripe, and full of gas.", "White", "10h 00m"]
  expect 12_900 <= number(tab, "Gas") <= 16_400
  expect ticked_off(tab) == ["Let it lift its lid", "Bake a prize loaf"]
  expect mischief_count(tab) == "2 of 8"
}
