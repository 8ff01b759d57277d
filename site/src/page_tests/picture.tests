// What the canvas shows of the jar and the kitchen.
import test_tabs { BrowserTab, TestColor, wait }
import ./helpers { color_at, is_all_counted, let_go, open_kitchen, shows_paste, stir }

with test_tabs

test "the paste is drawn rising past the rubber band" {
  set_time_limit(180s)
  tab = open_kitchen()
  wait(200ms)
  expect shows_paste(tab, 0.0, -100.0) and not shows_paste(tab, 0.0, -260.0)
  tab.click("Race")
  wait(3s)
  expect shows_paste(tab, 0.0, -260.0)
}

// The picture on both sides of the jar at one height, in a window that's wide enough to show it
// all. Frames are slow at that size, so the window is narrowed again.
fn colors_beside_the_jar(tab: BrowserTab, y: F64) -> List<TestColor> {
  tab.resize(1600, 700)
  wait(50ms)
  colors = List.filled_by(56, i => {
    x = (200.0 + F64(i / 2) * 8.0) * (if i % 2 == 0 { -1.0 } else { 1.0 })
    color_at(tab, x, y)
  })

  tab.resize(900, 700)
  colors
}

test "in a wide window, flung paste is drawn lying low on the counter, until a feed clears it" {
  set_time_limit(300s)
  tab = open_kitchen()

  // Not every jar flings paste clear. The fourth does.
  for _ in 0..3 { tab.reload() }
  tab.click("Race")
  wait(3.5s)
  tab.click("Pause")
  (low, high) = (colors_beside_the_jar(tab, -5.0), colors_beside_the_jar(tab, -75.0))
  stir(tab, 8)
  let_go(tab)
  wait(12s)
  expect colors_beside_the_jar(tab, -5.0) != low and colors_beside_the_jar(tab, -75.0) == high
  expect is_all_counted(tab)
  tab.click("Feed")
  wait(1s)
  expect colors_beside_the_jar(tab, -5.0) == low
}
