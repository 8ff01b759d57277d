// What a player can do and read in a tab, for the page's tests to share.
import math { tau }
import test_tabs { BrowserTab, TestColor, becomes_true, css, open_blank_tab, wait }
import ../batches { on_circle }

// In this window the canvas is 700 pixels high, so that a pixel is one of the kitchen's units.
pub fn open_kitchen(has_touch: Bool = false) -> BrowserTab {
  tab = open_blank_tab()
  if has_touch { tab.add_touch_screen() }
  tab.resize(900, 700)
  tab.set_frame_rate(20)
  tab.visit("/")
  tab
}

// At a race, each second is an hour.
pub fn skip(tab: BrowserTab, hours: Int) {
  tab.click("Race")
  wait(1s * hours)
  tab.click("Pause")
}

pub fn finish_pouring(tab: BrowserTab) { expect becomes_true(4s, () => tab.is_enabled("Feed")) }

// The pixel that's halfway across the canvas. The helpers below take an x and a y as jar.stet does,
// from where the middle of the jar meets the counter.
pub fn middle(tab: BrowserTab) -> F64 { tab.bounding_box(css(".jar")).width / 2.0 }

pub fn point_at(tab: BrowserTab, x: F64, y: F64) {
  tab.point_at(css(".jar"), middle(tab) + x, 600.0 + y)
}

pub fn click_at(tab: BrowserTab, x: F64, y: F64) {
  point_at(tab, x, y)
  tab.pointer_down()
  tab.pointer_up()
}

// Presses, and drags round the jar in wide circles, each of which takes a second and a quarter.
pub fn stir(tab: BrowserTab, seconds: Int, is_thumped: Bool = false) {
  for tenth in 0..seconds * 10 {
    at = on_circle(-170.0, F64(tenth) * tau / 12.5)
    point_at(tab, at.x, at.y)
    if tenth == 0 { tab.pointer_down() }
    if is_thumped and tenth == seconds * 5 { tab.press("t") }
    wait(100ms)
  }
}

pub fn let_go(tab: BrowserTab) {
  tab.pointer_up()
  wait(200ms)
}

pub fn color_at(tab: BrowserTab, x: F64, y: F64) -> TestColor {
  tab.color_at(css(".jar"), middle(tab) + x, 600.0 + y)
}

// The paste and its pockets are warm colors, and the tiles behind them are green.
pub fn shows_paste(tab: BrowserTab, x: F64, y: F64) -> Bool {
  color = color_at(tab, x, y)
  color.r > color.g
}

// The jar's title and its advice.
pub fn condition(tab: BrowserTab) -> List<Text> { tab.texts(css(".condition :is(h2, p)")) }

pub fn all_figures(tab: BrowserTab) -> List<Text> { tab.texts(css(".figures dd, .gas h2 span")) }

pub fn figure(tab: BrowserTab, label: Str) -> Text {
  if label == "Gas made" { return tab.texts(css(".gas h2 span"))[0] }
  place = tab.texts(css(".figures dt")).find_where(text => text.ends_with(label))
  tab.texts(css(".figures dd"))[place else panic("no such figure")]
}

// A figure that's a whole number, such as "1,250" or "1,250 units".
pub fn number(tab: BrowserTab, label: Str) -> Int {
  figure(tab, label).replace(",", "").replace(" units", "").to_int() else panic("not a number")
}

pub fn minutes_since_fed(tab: BrowserTab) -> Int {
  parts =
    figure(tab, "Since fed").replace("m", "").split_text("h ").list().map(part => part.to_int())
  [some(hours), some(minutes)] = parts else panic("not a time")
  60 * hours + minutes
}

pub fn is_all_counted(tab: BrowserTab) -> Bool {
  total = number(tab, "Dissolved") + number(tab, "Trapped") + number(tab, "Escaped")
  tab.texts(css(".gas h2 span")) == ["{total.with_commas()} units"]
}

pub fn has_no_pockets(tab: BrowserTab) -> Bool {
  number(tab, "Trapped") == 0 and number(tab, "Pockets") == 0
}

pub fn ticked_off(tab: BrowserTab) -> List<Text> { tab.texts(css(".done .deed")) }

// The count beside the list of mischief, such as "1 of 8".
pub fn mischief_count(tab: BrowserTab) -> Text { tab.texts(css(".mischief h2 span")).join(" ") }

pub fn is_loaf_open(tab: BrowserTab) -> Bool { tab.count(css(".board")) == 1 }

// The open loaf's verdict, its advice and its five figures.
pub fn loaf_words(tab: BrowserTab) -> List<Text> { tab.texts(css(".board :is(h2, p, dd)")) }

// What a screen reader is told of the open loaf.
pub fn announced(tab: BrowserTab) -> List<Text> { tab.texts(css(".stage [role=status] p")) }

// What a screen reader calls each loaf on the shelf.
pub fn shelved(tab: BrowserTab) -> List<Text> {
  List.filled_by(tab.count(css(".loaves button")), i => {
    tab.name_of(css(".loaves > :nth-child({i + 1})"))
  })
}
