// What the page ticks off, and what it doesn't.
import test_tabs { css, wait }
import ./helpers {
  click_at, has_no_pockets, let_go, loaf_words, middle, mischief_count, number, open_kitchen,
  point_at, shows_paste, skip, stir, ticked_off,
}

with test_tabs

const stir_deed = "Stir half the gas out in one go"

test "a prod on the first screen bounces back, and is ticked off" {
  set_time_limit(5m)
  tab = open_kitchen()
  tab.click("Pause")
  expect mischief_count(tab) == "0 of 8"
  click_at(tab, 0.0, -150.0)
  wait(2s)
  expect shows_paste(tab, 0.0, -190.0)
  expect ticked_off(tab) == ["Bounce a finger off a young batch"]
  expect mischief_count(tab) == "1 of 8"
}

test "a spoon that's held still while the hours race isn't a stir" {
  set_time_limit(5m)
  tab = open_kitchen()
  tab.click("Stir")
  tab.click("Race")
  point_at(tab, 0.0, -170.0)
  tab.pointer_down()
  wait(22s)
  let_go(tab)
  expect not ticked_off(tab).has(stir_deed)
}

test "a hard stir is ticked off on letting go, even if the yeast makes up the gas" {
  set_time_limit(5m)
  tab = open_kitchen()
  skip(tab, 3)
  tab.click("Stir")
  tab.click(each("Pause", "Fast"))
  stir(tab, 8)
  expect not ticked_off(tab).has(stir_deed)
  let_go(tab)
  expect ticked_off(tab).has(stir_deed)
}

test "arrow keys and a touch can stir, but holding Space or a finger still can't" {
  set_time_limit(5m)
  (has_touch, is_moved) = (each(false, true), each(false, true))
  tab = open_kitchen(has_touch: has_touch)
  tab.click("Warm")
  skip(tab, 6)
  tab.click("Stir")
  tab.click("Race")
  trapped = number(tab, "Trapped")
  tab.focus(css(".jar"))
  if has_touch { tab.finger_down(css(".jar"), middle(tab), 450.0) } else { tab.key_down("space") }
  for turn in 0..10 {
    (key, x) = if turn % 2 == 0 { ("left", -90.0) } else { ("right", 90.0) }
    match (has_touch, is_moved) {
      (false, false) => tab.key_repeat("space")
      (false, true) => for _ in 0..4 { tab.press(key) }
      (true, false) => tab.finger_move(css(".jar"), middle(tab), 450.0)
      (true, true) => tab.finger_move(css(".jar"), middle(tab) + x, 450.0)
    }

    wait(400ms)
  }

  if has_touch { tab.finger_up() } else { tab.key_up("space") }
  wait(200ms)
  expect number(tab, "Trapped") < trapped / 2
  expect ticked_off(tab).has(stir_deed) == is_moved
}

test "a spoon that's held through a feed earns nothing" {
  set_time_limit(5m)
  tab = open_kitchen()
  skip(tab, 7)
  tab.click("Stir")
  point_at(tab, 0.0, -170.0)
  tab.pointer_down()
  wait(2s)
  done = ticked_off(tab)
  tab.press("f")
  wait(4s)
  let_go(tab)
  wait(2s)
  expect has_no_pockets(tab) and ticked_off(tab) == done
}

test "a bake cancels a stir" {
  set_time_limit(5m)
  tab = open_kitchen()
  skip(tab, 3)
  tab.click("Stir")
  stir(tab, 8)
  tab.press("b")
  wait(100ms)
  tab.pointer_up()
  wait(4s)
  expect loaf_words(tab)[0] == "Brick" and not ticked_off(tab).has(stir_deed)
}

test "a thump is ticked off with the hand away, but not in the middle of a stir" {
  set_time_limit(5m)
  (hours, is_stirring) = each((5, true), (7, true), (7, false))
  tab = open_kitchen()
  skip(tab, hours - 3)
  tab.click("Stir")
  if is_stirring { stir(tab, 2, is_thumped: true) } else { tab.press("t") }
  wait(500ms)
  expect ticked_off(tab).has("Break 30 walls with one thump") != is_stirring
}

test "drumming below the rim isn't ticked off as letting it rise, but rising afterward is" {
  set_time_limit(5m)
  tab = open_kitchen()
  skip(tab, 3)
  for _ in 0..40 {
    tab.press("t")
    wait(250ms)
  }

  wait(2s)
  expect not ticked_off(tab).any(deed => deed.starts_with("Let it"))
  skip(tab, 3)
  expect ticked_off(tab).has("Let it lift its lid")
}
