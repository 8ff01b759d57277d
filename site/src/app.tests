import test_tabs { BrowserTab, css, open_blank_tab, wait }

with test_tabs

// In this window the canvas is 700 pixels high, so that a pixel is one of the kitchen's units.
fn open_kitchen() -> BrowserTab {
  tab = open_blank_tab()
  tab.resize(900, 700)
  tab.set_frame_rate(20)
  tab.visit("/")
  tab
}

fn middle(tab: BrowserTab) -> F64 { tab.bounding_box(css("canvas")).width / 2.0 }

// The paste and its pockets are warm colors, and the tiles behind them are green.
fn shows_paste(tab: BrowserTab, x: F64, y: F64) -> Bool {
  color = tab.color_at(css("canvas"), middle(tab) + x, 600.0 + y)
  color.r > color.g
}

test "the paste is drawn rising past the rubber band" {
  tab = open_kitchen()
  wait(200ms)
  expect shows_paste(tab, 0.0, -100.0) and not shows_paste(tab, 0.0, -260.0)
  tab.click("Race")
  wait(6s)
  expect shows_paste(tab, 0.0, -260.0)
}
