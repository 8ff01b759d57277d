// What the canvas shows of the jar and the kitchen.
import test_tabs { BrowserTab, TestColor, wait }
import ./helpers {
  color_at, figure, finish_pouring, is_all_counted, let_go, number, open_kitchen, shows_paste, skip,
  stir, ticked_off,
}

with test_tabs

test "the paste is drawn rising past the rubber band" {
  set_time_limit(5m)
  tab = open_kitchen()
  wait(200ms)
  expect shows_paste(tab, 0.0, -100.0) and not shows_paste(tab, 0.0, -260.0)
  tab.click("Race")
  wait(3s)
  expect shows_paste(tab, 0.0, -260.0)
}

// The picture on both sides of the jar at one height, in a window that's wide enough to show it
// all. Frames are slow at that size, so the window is narrowed again.
fn colors_beside_the_jar(tab: BrowserTab, y: F64) -> List<TestColor> {
  tab.resize(1600, 700)
  wait(50ms)
  colors = List.filled_by(56, i => {
    x = (200.0 + F64(i / 2) * 8.0) * (if i % 2 == 0 { -1.0 } else { 1.0 })
    color_at(tab, x, y)
  })

  tab.resize(900, 700)
  colors
}

test "in a wide window, flung paste is drawn lying low on the counter, until a feed clears it" {
  set_time_limit(5m)
  tab = open_kitchen()

  // Not every jar flings paste clear. The fourth does.
  for _ in 0..3 { tab.reload() }
  tab.click("Race")
  wait(3.5s)
  tab.click("Pause")
  (low, high) = (colors_beside_the_jar(tab, -5.0), colors_beside_the_jar(tab, -75.0))
  stir(tab, 8)
  let_go(tab)
  wait(12s)
  expect colors_beside_the_jar(tab, -5.0) != low and colors_beside_the_jar(tab, -75.0) == high
  expect is_all_counted(tab)
  tab.click("Feed")
  wait(1s)
  expect colors_beside_the_jar(tab, -5.0) == low
}

// Whether the rubber band and the base of the glass are drawn just where they rest.
fn what_is_in_place(tab: BrowserTab) -> (Bool, Bool) {
  (band, base) = (color_at(tab, 0.0, -176.0), color_at(tab, 120.0, -3.0))
  (band.r > band.g + 60, base.g > base.r)
}

test "a thump shakes the jar unless motion is reduced, and joins as many pockets either way" {
  set_time_limit(5m)
  is_reduced = each(false, true)
  tab = open_kitchen()
  tab.set_reduced_motion(is_reduced)
  skip(tab, 3)
  wait(3s)
  expect what_is_in_place(tab) == (true, true)
  before = number(tab, "Pockets")
  tab.click("Thump")
  var frames = Set<(Bool, Bool)>()
  for _ in 0..10 {
    wait(50ms)
    frames.add(what_is_in_place(tab))
  }

  expect if is_reduced { frames == Set.of([(true, true)]) } else { frames.has((false, false)) }
  expect what_is_in_place(tab) == (true, true)

  // Both runs get the same jar. Any figure over ten would do, so long as it's the same for both.
  expect before - number(tab, "Pockets") == 34
}

// At nine the short hand points left, and the long one points up. Neither points right or down.
fn is_nine_o_clock(tab: BrowserTab) -> Bool {
  is_inked = [(-15.0, 0.0), (0.0, -30.0), (15.0, 0.0), (0.0, 15.0), (-32.0, 0.0)].map(((x, y)) => {
    color_at(tab, 335.0 + x, -455.0 + y).r < 90
  })

  is_inked == [true, true, false, false, false]
}

// The colors of the sun or the moon where it is at nine, and of the sky.
type Sky = List<(Int, Int, Int)>

const sunny: Sky = [(255, 242, 188), (160, 208, 230)]
const moonlit: Sky = [(236, 238, 246), (18, 26, 60)]

fn sky(tab: BrowserTab) -> Sky {
  [color_at(tab, -439.0, -398.0), color_at(tab, -300.0, -480.0)].map(
    color => (Int(color.r), Int(color.g), Int(color.b))
  )
}

fn tile_brightness(tab: BrowserTab) -> Int { color_at(tab, 230.0, -320.0).g }

test "the clock and the window follow the hours, and a feed doesn't turn them back" {
  set_time_limit(5m)
  tab = open_kitchen()
  tab.resize(1600, 700)
  tab.click("Pause")
  wait(50ms)
  expect is_nine_o_clock(tab) and sky(tab) == sunny
  dark = tile_brightness(tab) * 2 / 3
  skip(tab, 3)
  expect not is_nine_o_clock(tab)
  skip(tab, 9)
  expect is_nine_o_clock(tab) and sky(tab) == moonlit and tile_brightness(tab) < dark
  tab.click("Feed")
  finish_pouring(tab)
  expect figure(tab, "Since fed") == "0h 00m" and ticked_off(tab).has("Let it lift its lid")
  expect is_nine_o_clock(tab) and sky(tab) == moonlit and tile_brightness(tab) < dark
}
