import test_tabs { BrowserTab, css, role, wait }
import ./app {
  click_at, figure, finish_pouring, gas_made, is_all_counted, is_ticked_off, number, open_kitchen,
  skip, stir,
}

with test_tabs

pub fn is_open(tab: BrowserTab) -> Bool { tab.count(css(".board")) == 1 }

// The verdict, its advice and the five figures.
pub fn words(tab: BrowserTab) -> List<Text> { tab.texts(css(".board :is(h2, p, dd)")) }

fn units(tab: BrowserTab, label: Str) -> Int {
  figure(tab, label).replace(",", "").replace(" units", "").to_int() else panic("not a number")
}

fn announced(tab: BrowserTab) -> List<Text> { tab.texts(css(".stage [role=status] p")) }

test "a bake at once is a brick of the old flour, and neither B nor F works during its pour" {
  set_time_limit(180s)
  tab = open_kitchen()
  for label in ["Pause", "Rye", "Bake"] { tab.click(label) }
  shown = words(tab)
  expect shown[..4] == ["Brick", "Hardly any gas went in.", "White", "3h 00m"]
  expect tab.texts(css(".board dt")) == ["Flour", "Time since fed", "Gas", "Holes", "Largest hole"]
  expect announced(tab) == ["Brick. Hardly any gas went in."]
  expect 2200 <= units(tab, "Gas") <= 2600 and 95 <= units(tab, "Holes") <= 120
  expect figure(tab, "Gluten") == "65%"

  wait(1s)
  expect tab.is_disabled("Feed") and tab.is_disabled("Bake") and tab.is_focused("Bake")
  escaped = number(tab, "Escaped")
  tab.click("White")
  for key in ["b", "f"] { tab.press(key) }
  tab.press_in("Bake", "enter")
  wait(2.6s)
  expect tab.is_enabled("Feed") and tab.is_enabled("Bake") and tab.is_focused("Bake")
  expect words(tab) == shown
    and figure(tab, "Gluten") == "65%"
    and number(tab, "Escaped") == escaped

  tab.press("b")
  expect words(tab)[..4] == ["Brick", "Hardly any gas went in.", "Rye", "0h 00m"]
}

test "the count falls by just what's in the loaf" {
  set_time_limit(180s)
  tab = open_kitchen()
  (hours, title, advice) = each(
    (5, "Dense loaf", "It needed more gas."),
    (7, "Good loaf", "A prize takes a ripe batch and 12,000 units."),
  )

  skip(tab, hours - 3)
  labels = ["Trapped", "Pockets", "Dissolved", "Escaped"]
  (before, made) = (labels.map(label => number(tab, label)), gas_made(tab))
  tab.press("b")
  fall = List.filled_by(4, i => before[i] - number(tab, labels[i]))
  expect words(tab)[..4] == [title, advice, "White", "{hours}h 00m"]
  expect fall[0] == units(tab, "Gas") and fall[1] == units(tab, "Holes")
  expect -fall[3] == fall[0] + fall[2] and gas_made(tab) == made and is_all_counted(tab)
}

test "no hours pass while a loaf is open, and Escape leaves the focus on Bake" {
  set_time_limit(180s)
  tab = open_kitchen()
  tab.click("Race")
  tab.focus("Feed")
  tab.press("tab")
  tab.press("enter")
  wait(6s)
  expect is_open(tab) and not tab.is_visible("Being fed") and figure(tab, "Since fed") == "0h 00m"
  tab.press("escape")
  expect not is_open(tab) and announced(tab) == [] and tab.is_focused("Bake")
  wait(1s)
  expect figure(tab, "Since fed") == "1h 00m"
}

test "however a loaf is put away, the keyboard keeps its place" {
  set_time_limit(180s)
  tab = open_kitchen(has_touch: true)
  tab.click("Bake")
  tab.press("tab")
  expect tab.is_focused("Close")
  tab.press("enter")
  expect not is_open(tab) and tab.is_focused("Bake")

  for (place, way) in [("Pause", "click"), ("Thump", "tap"), ("Rye", "space"), ("Stir", "escape")] {
    finish_pouring(tab)
    tab.press_in(place, "b")
    expect is_open(tab) and tab.is_focused(place)
    match way {
      "click" => {
        tab.click(css(".board h2"))
        tab.click("Close")
      }
      "tap" => tab.tap("Close")
      else => tab.press_in("Close", way)
    }

    expect not is_open(tab) and tab.is_focused(place)
  }
}

test "in a wide window, the jar can be prodded beside an open loaf" {
  set_time_limit(180s)
  tab = open_kitchen()
  tab.resize(1280, 700)
  tab.click("Bake")
  wait(4s)
  click_at(tab, 0.0, -150.0)
  wait(3s)
  expect is_open(tab) and is_ticked_off(tab, "Bounce a finger off a young batch")
}

test "a bake cancels a stir" {
  set_time_limit(300s)
  tab = open_kitchen()
  skip(tab, 3)
  tab.click("Stir")
  stir(tab, 8)
  tab.press("b")
  wait(100ms)
  tab.pointer_up()
  wait(4s)
  expect words(tab)[0] == "Brick" and not is_ticked_off(tab, "Stir half the gas out in one go")
}

test "in a window of any shape, an open loaf is in sight and leaves the controls free" {
  set_time_limit(300s)
  tab = open_kitchen()
  tab.click("Pause")
  tab.click("Bake")
  for height in [320, 568, 1000] {
    for width in [320, 400, 640, 700, 900, 1100, 1600] {
      tab.resize(width, height)
      (board, stage) = (tab.bounding_box(css(".board")), tab.bounding_box(css(".stage")))
      expect board.x >= 0.0 and board.x + board.width <= stage.width and board.y >= stage.y
      expect not tab.bounding_boxes(css(".tools button")).any(box => box.overlaps(board))
      expect not tab.overflows_horizontally(css("html, .board, .board .figures div"))
      expect tab.bounding_box(role(:img, "The loaf, cut open")).height >= 80.0

      // These steps fail if anything else is in the way.
      for label in ["Sound", "Close"] { tab.hover(label) }
    }
  }
}

test "at ten hours the advice is to bake, and that earns a prize" {
  set_time_limit(180s)
  tab = open_kitchen()
  skip(tab, 7)
  expect tab.texts(css(".condition :is(h2, p)"))
    == ["Lifting its lid", "It’s ripe, and has run out of jar. Bake it now."]
  expect not is_ticked_off(tab, "Bake a prize loaf")
  tab.click("Bake")
  expect words(tab)[..4] == ["Prize loaf", "Ripe, and full of gas.", "White", "10h 00m"]
  expect 12_900 <= units(tab, "Gas") <= 16_400
  expect tab.texts(css(".done .deed")) == ["Let it lift its lid", "Bake a prize loaf"]
  expect tab.texts(css(".mischief h2 span")) == ["2 of 8"]
}
